// What a choice of hour does to each of a team's families.
import fields
import extra/data_table
import ../../share/hours { Hour, hour_length }
import ../../share/impact { Choice }
import ../../share/team_plan { Family, Plan }
import ../../share/words
import ./length { Length }

// `trips` is negative if the choice saves some.
data EffectRow {
  id: Text,
  name: Text,
  trips: Int,
  waiting: Int,
  waiting_left: Int,
  waiting_change: Int,
}

EffectRow is fields.Fields

fn EffectRow.new(family: Family, choice: Choice) -> EffectRow {
  effect = choice.effect_on(family.practices)
  EffectRow {
    id: family.id,
    name: family.name,
    trips: effect.added - effect.saved,
    waiting: effect.waiting,
    waiting_left: effect.waiting_left,
    waiting_change: effect.waiting_change,
  }
}

pub view EffectTable(plan: Plan, choice: Choice) {
  live columns = [
    data_table.column("name", "Family"),
    data_table.column("day", "Their {words.weekday(choice.hour.date)}", has_data: false),
    data_table.column("trips", "Trips"),
    data_table.column("waiting", "Waiting"),
  ]
  live rows = plan.families.map(family => EffectRow(family, choice))
  live table =
    data_table.table(@rows, row => row.id, @columns, default_sort: "trips", is_paged: false)
  live day = plan.schedule.hours.map(it => it.hour).filter(hour => hour.date == choice.hour.date)

  <data_table.Table table={@table} label="Each family" empty="No families are listed yet.">
    view cell(row, field) {
      family = plan.families.first_where(it => it.id == row.id) else return
      match field {
        "name" => <div class="two-lines">
          <span>{family.name}</span>
          <small>{family.players.map(player => player.name).join(", ")}</small>
        </div>
        "day" => <DayLine
          day={@day}
          practices={choice.applied_to(family.practices)}
          chosen={choice.hour}
        />
        "trips" => <TripChange trips={row.trips}/>
        else => <Waiting row={row} instead_of={choice.instead_of}/>
      }
    }
  </data_table.Table>
  <small class="muted">
    "Purple is this hour, and gray is the family's other practices that day."
  </small>
}

// Draws a family's practices along the day's posted hours, with the chosen one in color. A block
// can be too narrow for its time, so the times are listed above.
view DayLine(day: List<Hour>, practices: List<Hour>, chosen: Hour) {
  live opens = (day.first() else chosen).start
  live closes = (day.last() else chosen).end()
  live shown = practices.filter(hour => day.has(hour))

  // A screen reader gets these from the drawing's label.
  <div class="starts" aria-hidden="true">
    for i, hour in @shown key hour.start {
      if i == 0 { "At " } else { ", " }
      <time class.chosen={hour == chosen}>{words.clock(hour.start)}</time>
    }
  </div>
  <svg
    class="day-line"
    role="img"
    aria-label={@shown.map(hour => words.clock(hour.start)).join(", ")}
    viewBox="{@opens} 0 {@closes - @opens} 10"
    preserveAspectRatio="none"
  >
    for hour in @shown key hour.start {
      <rect class.chosen={hour == chosen} x="{hour.start}" width="{hour_length}" height="10"/>
    }
  </svg>
}

view TripChange(trips: Int) {
  if trips < 0 {
    <span class="badge success">"Saves {trips.abs().with_noun("trip", "trips")}"</span>
  } else if trips > 0 {
    <span class="badge">"Adds {trips.with_noun("trip", "trips")}"</span>
  } else {
    <span class="muted">"No change"</span>
  }
}

view Waiting(row: EffectRow, instead_of: Hour?) {
  (minutes, change) = (row.waiting, row.waiting_change)

  <div class="two-lines">
    if minutes == 0 {
      <span class="muted">"None"</span>
    } else {
      <span class="warning"><Length minutes={minutes}/></span>
    }
    if row.waiting_left > 0 and instead_of is some(given_up) {
      <small><Length minutes={row.waiting_left}/>" of it on {words.weekday(given_up.date)}"</small>
    }
    if change < 0 {
      <small><Length minutes={change.abs()}/>" less this week"</small>
    } else if change == 0 and minutes > 0 {
      <small>"No more than now"</small>
    }
  </div>
}
