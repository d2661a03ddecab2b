// The first screen, where a parent sees their household's week as trips to the arena.
import browser { window }
import icons { Icon }
import time { Date }
import ../../share/words
import ../../src/account { Profile }
import ../../src/family_week { FamilyWeek, Outing }
import ./calendar { WeekPicker }
import ./household_forms { NoHousehold }
import ./layout { Shell }
import ./length { Length }
import ./practice_note_list { PracticeNoteList }
import ./removal_note_list { RemovalNoteList }
import ./trip_list { TripList }

view WeekScreen(edit week: Date? = none) at "/" in Shell {
  live mine = await Server.family_week.mine(@week)
  live profile = await Server.account.profile()

  <title>"Our week"</title>
  if @mine is some(family) {
    <header>
      <h1>"Our week"</h1>
      <WeekPicker week={family.week} on.pick={@week = value}/>
    </header>
    <RemovalNoteList listed={family.removals}/>
    <PracticeNoteList listed={family.changes}/>
    if family.children.all(child => child.teams.is_empty()) {
      <div class="empty">
        <p>"Once you've listed your children's teams, their practices will show here."</p>
        <a class="button primary" href="/household">"List their teams"</a>
      </div>
    } else if family.outings.is_empty() {
      <p class="empty">"None of your children's teams has floor time this week."</p>
    } else {
      <Totals outings={family.outings}/>
      <TripList outings={family.outings} today={family.week.today}/>
      <IdleTeams family={family}/>
      <div class="screen-only">
        <button on.click={window.print()}>
          <Icon name={icons.printer}/>"Print for the fridge"
        </button>
      </div>
    }
  } else {
    <OtherWork profile={@profile}/>
    <NoHousehold/>
  }
}

// A coach or a scheduler may have no children in the league, and then has no use for this screen.
view OtherWork(profile: Profile) {
  if profile.is_scheduler {
    <p class="alert primary">
      <span>
        "You schedule the league. "
        <a href="/teams">"Set up its teams"</a>
        ", and then "
        <a href="/floor">"post floor time"</a> "."
      </span>
    </p>
  }
  for team in profile.coached {
    <p class="alert primary">
      <span>"You coach {team.name}. " <a href="/coach/{team.id}">"Plan its practices"</a> "."</span>
    </p>
  }
}

view Totals(outings: List<Outing>) {
  live practices = outings.sum(outing => outing.practices.size)

  <dl class="stats">
    <div><dt>"Trips to the box"</dt><dd>"{outings.size}"</dd></div>
    <div><dt>"Practices"</dt><dd>"{@practices}"</dd></div>
    <div><dt>"Trips saved"</dt><dd>"{@practices - outings.size}"</dd></div>
    <div>
      <dt>"Waiting"</dt><dd><Length minutes={outings.sum(outing => outing.trip.waiting)}/></dd>
    </div>
  </dl>
}

// Without this, a team whose coach hasn't reserved yet would be easy to overlook.
view IdleTeams(family: FamilyWeek) {
  live busy = family.outings.flat_map(outing => outing.practices.map(practice => practice.team))
  live idle = family.children.flat_map(child => {
    child.teams
      .filter(team => not @busy.has(team))
      .map(team => "{team.name} ({child.details.name})")
  })

  if not @idle.is_empty() {
    <p class="muted">"No floor time this week for {@idle.join(", ")}."</p>
  }
}
