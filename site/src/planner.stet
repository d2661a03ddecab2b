// One team's week, with what each open hour would mean for its families.
import ../../share/hours { Hour }
import ../../share/impact { Rated }
import ../../share/team_plan { Plan, Reservation }
import ../../share/words
import ./calendar { WeekGrid }
import ./choice_dialog { ChoiceDialog }
import ./coach_tiles { OpenTile, OwnTile, TakenTile }
import ./intent { Intent }
import ./practice_dialogs { ReleaseDialog, RepeatDialog }
import ./practice_note_list { PracticeNoteList }

pub view Planner(plan: Plan) {
  var picked: Reservation? = none
  var opened: Intent? = none
  var repeating: Hour? = none
  var releasing: Hour? = none

  live monday = plan.schedule.week.monday
  live posted = plan.schedule.hours
  live movable = plan.movable()

  // Once the allowance is used, moving a practice is all that's left to weigh.
  live moving = @movable.first_where(it => it == @picked)
    else if plan.has_room() { none } else { @movable.first() }

  live rated = plan.rate(plan.open_hours().map(hour => Intent { hour, moving: @moving }.choice()))

  fn open(hour: Hour) { @opened = Intent { hour, moving: @moving } }

  // After Back or Forward, the question would seem to be about the week that's then showing.
  task drop_release {
    restart on @monday

    @releasing = none
  }

  <div class="planner">
    <PracticeNoteList listed={plan.canceled}/>
    <div class="controls">
      <Allowance held={plan.reservations.size} allowance={plan.allowance}/>
      if not @movable.is_empty() {
        <ModePicker
          movable={@movable}
          moving={@moving}
          has_room={plan.has_room()}
          on.pick={@picked = value}
        />
      }
    </div>
    if @posted.is_empty() {
      <p class="empty">"No hours have been posted for this week."</p>
    } else {
      <BestFits rated={@rated} on.open={open(value)}/>
      <p class="muted">{explanation(@moving?.hour)}</p>
      <WeekGrid week={plan.schedule.week} open_days={@posted.map(it => it.hour.date)}>
        view tiles(date) {
          for slot in @posted.filter(it => it.hour.date == date) key slot.hour.start {
            if @rated.first_where(it => it.choice.hour == slot.hour) is some(option) {
              <OpenTile
                option={option}
                has_families={not plan.families.is_empty()}
                on.open={open(slot.hour)}
              />
            } else if slot.team?.id == plan.team.id {
              <OwnTile
                slot={slot}
                team={plan.team}
                on.repeat={@repeating = slot.hour}
                on.release={@releasing = slot.hour}
              />
            } else {
              <TakenTile slot={slot}/>
            }
          }
        }
      </WeekGrid>
    }
  </div>
  if @opened is some(intent) {
    <ChoiceDialog plan={plan} intent={intent} on.close={@opened = none}/>
  }
  if @repeating is some(hour) {
    <RepeatDialog plan={plan} hour={hour} on.close={@repeating = none}/>
  }
  if @releasing is some(hour) {
    <ReleaseDialog plan={plan} hour={hour} on.close={@releasing = none}/>
  }
}

view Allowance(held: Int, allowance: Int) {
  <p class="allowance">
    <span class="balls" aria-hidden="true">
      for i in 0..max(held, allowance) { <span class.used={i < held}></span> }
    </span>
    <strong>"{held} of {allowance.with_noun("hour", "hours")} reserved"</strong>
  </p>
}

view ModePicker(
  movable: List<Reservation>,
  moving: Reservation?,
  has_room: Bool,
  on.pick: Reservation?,
) {
  <div class="segmented modes" role="group" aria-label="What to compare">
    if has_room {
      <button aria-pressed={moving is none} on.click={on.pick(none)}>"Add a practice"</button>
    }
    for own in movable key words.day_and_time(own.hour) {
      <button aria-pressed={moving == own} on.click={on.pick(own)}>
        "Move {words.day_and_time(own.hour)}"
      </button>
    }
  </div>
}

// `rated` is in order of time, so these are the earliest.
view BestFits(rated: List<Rated>, on.open: Hour) {
  live best = rated.filter(it => it.is_best).map(it => it.choice.hour)

  if @best.is_empty() { return }
  <div class="best-fits">
    <strong class="success">"Best fit"</strong>
    for hour in @best.first_items(3) key words.day_and_time(hour) {
      when = words.day_and_time(hour)
      <button aria-label="Best fit: {when}" on.click={on.open(hour)}>{when}</button>
    }
  </div>
}

fn explanation(moving: Hour?) -> Text {
  match moving {
    some(hour) => "Each open hour is compared with keeping {words.day_and_time(hour)}. Pick one to see whom it affects."
    none => "An hour saves a trip for each family that's coming then anyway, and adds one for the rest. Pick one to see whom it affects."
  }
}
