// What an invitation to a household opens. Its link is /join#CODE.
import router
import ../../src/adults
import ../../src/households
import ./layout { Shell }

view JoinScreen() at "/join" in Shell {
  live mine = await Server.households.mine()

  <title>"Join a household"</title>
  <h1>"You've been invited to a household"</h1>
  if @mine is some(household) {
    <p>
      "You already belong to {household.name}. To join another, leave it first, and then open this link again."
    </p>
    <p><a href="/household">"Go to your household"</a></p>
  } else {
    <p>"You'll see its week at the box, and can keep its children's teams up to date."</p>
    <div>
      <button
        class="primary"
        on.click={
          await Server.adults.accept(router.fragment())
          router.replace("/household")
        }
      >
        "Join the household"
      </button>
    </div>
  }
}
