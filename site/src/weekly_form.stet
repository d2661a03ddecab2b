// Where a coach chooses the weeks in which to reserve, move or release a practice.
import calls
import ../../share/deeds { Deed, WeekCount, most_weeks }
import ../../share/refusals { refusal_of }
import ../../share/team_plan { Plan }
import ../../share/words
import ../../src/reservations
import ../../src/weekly { Season }
import ./confirming { ListFooter, list_confirmation }
import ./weekly_list { WeekList, WeekTotals }

const bad_count = refusal_of<WeekCount>(most_weeks + 1)

// Offers "Every week" in place of its children, which are the form for one hour alone.
pub view OnceOrWeekly(plan: Plan, deed: Deed, children: view(), on.close) {
  var is_weekly = false
  var cleared = List<Deed>()

  <label class="every-week">
    <input type="checkbox" role="switch" checked={edit @is_weekly} data-never-store=""/>
    "Every week"
  </label>
  if @is_weekly {
    <WeeklyForm plan={plan} first={deed} cleared={edit @cleared} on.close={on.close()}/>
  } else {
    children()
  }
}

pub fn do_once(team_id: Text, deed: Deed) {
  match deed {
    :reserve(hour) => await Server.reservations.reserve(team_id, hour)
    :move(from, to) => await Server.reservations.move(team_id, from, to)
    :release(hour) => await Server.reservations.release(team_id, hour)
  }
}

// `cleared` has the weeks whose ticks the coach has cleared, whether or not they're listed now.
pub view WeeklyForm(plan: Plan, first: Deed, edit cleared: List<Deed>, on.close) {
  live season = Server.weekly.list(plan.team.id, first)

  if @season is some(loaded) {
    <SeasonForm
      plan={plan}
      first={first}
      season={loaded}
      cleared={edit @cleared}
      on.close={on.close()}
    />
  } else {
    <form>
      if @season.failure is some(error) {
        <p class="alert warning" role="alert">{error.message}</p>
      } else {
        <p class="muted" role="status">"Looking at the weeks ahead…"</p>
      }
      <footer><button type="button" on.click={on.close()}>"Close"</button></footer>
    </form>
  }
}

view SeasonForm(plan: Plan, first: Deed, season: Season, edit cleared: List<Deed>, on.close) {
  var typed_count: Int? = season.usual_count

  live count = WeekCount.of(@typed_count else 0)
  live listed = season.weeks.first_items(@count else 0).list()
  live ticked = @listed.filter(it => it.obstacle is none and not @cleared.has(it.deed))

  // The list follows the schedule, and the coach may not see a week far down it gain or lose a
  // tick.
  live decision = calls.deciding_on(@ticked.map(it => it.deed))
  live confirmation = list_confirmation(on.close: on.close())

  fn confirm(weeks: WeekCount) {
    await @confirmation.confirm(() => {
      summary(first, await Server.weekly.confirm(plan.team.id, first, weeks, @decision.seen))
    })
  }

  // Only the button confirms, so that Enter after a number of weeks doesn't.
  <form data-never-store="">
    <label class="week-count">
      "Number of weeks"
      <input
        type="number"
        min="2"
        max="{most_weeks}"
        value={edit @typed_count}
        aria-invalid={@count is none}
      />
    </label>
    if @count is none {
      <p class="alert warning" role="alert">{bad_count}</p>
    } else {
      <WeekTotals ticked={@ticked} has_figures={first is not :release(_)}/>
      <WeekList
        listed={@listed}
        has_families={not plan.families.is_empty()}
        cleared={edit @cleared}
      />
    }
    <ListFooter warning={@confirmation.refusal} close_label="Close" on.close={on.close()}>
      if @count is some(weeks) and not @ticked.is_empty() {
        <button
          type="button"
          class={if first is :release(_) { "danger" } else { "primary" }}
          on.click={await confirm(weeks)}
        >
          "{verb(first)} these weeks"
        </button>
      }
    </ListFooter>
  </form>
}

table verb(deed: Deed) -> Str {
  :reserve(_) => "Reserve"
  :move(_, _) => "Move"
  :release(_) => "Release"
}

fn summary(first: Deed, done: Int) -> Text {
  (when, weeks) = (words.day_and_time(first.hour()), done.with_noun("week", "weeks"))
  match first {
    :reserve(_) => "{when} is yours for {weeks}."
    :move(_, _) => "Moved to {when} for {weeks}."
    :release(_) => "Released {when} for {weeks}."
  }
}
