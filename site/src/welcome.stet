// What a visitor sees.
import icons { Icon }
import ./layout { Stick }
import ./sign_in { SignInForm }

pub view Welcome() {
  <main class="welcome">
    <div class="pitch stack">
      <Stick/>
      <h1>"Family Nights at the Box"</h1>
      <p>"Three children on three teams shouldn't mean six drives to the arena."</p>
      <ul class="stack">
        <li><Icon name={icons.car}/>"Parents see their week as trips to the box."</li>
        <li>
          <Icon name={icons.clipboard_list}/>"Coaches pick the hours that suit their families."
        </li>
        <li><Icon name={icons.calendar_days}/>"Everyone shares one floor schedule."</li>
      </ul>
    </div>
    <div class="door"><SignInForm/></div>
  </main>
}
