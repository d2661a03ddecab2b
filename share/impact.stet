// What taking an open hour would mean for a team's families.
import ./hours { Hour }
import ./trips { Trip, trips_for }

// An open hour, either as one more practice or in place of one that the team has.
pub data Choice { hour: Hour, instead_of: Hour? = none }

// A family's practices as they would be after this choice, in order.
pub fn Choice.applied_to(self, practices: [Hour]) -> List<Hour> {
  var changed = practices.filter(hour => hour != @instead_of)
  changed.push(@hour)
  changed.sorted()
}

// What a choice does to one family. `waiting` is the minutes that they'd wait on the trip that has
// the hour in it. The two changes are how many more trips and minutes of waiting their week has.
pub data Effect { saved: Int, added: Int, waiting: Int, trips_change: Int, waiting_change: Int }

// `practices` is the family's week as it stands.
pub fn Choice.effect_on(self, practices: [Hour]) -> Effect {
  // Nobody is said both to gain and to lose a trip, or to wait less than no time.
  claim min(result.saved, result.added) == 0 and result.waiting >= 0

  (before, after) = (trips_for(practices), trips_for(@applied_to(practices)))
  trip = after.first_where(it => it.covers(@hour)) else panic("every practice is in a trip")

  trips_change = after.size - before.size
  Effect {
    // One more practice would usually cost a trip, so it saves that one if it doesn't.
    saved: if @instead_of is none { Int(trips_change <= 0) } else { max(0, -trips_change) },
    added: max(0, trips_change),
    waiting: trip.waiting,
    trips_change,
    waiting_change: total_waiting(after) - total_waiting(before),
  }
}

fn total_waiting(week: [Trip]) -> Int { week.sum(trip => trip.waiting) }

// What a choice does to all of a team's families.
pub data Impact {
  saved: Int,
  added: Int,
  families_waiting: Int,
  longest_wait: Int,
  trips_change: Int,
  waiting_change: Int,
}

pub fn Choice.impact_on(self, families: [List<Hour>]) -> Impact {
  effects = families.map(practices => @effect_on(practices))
  Impact {
    saved: effects.sum(it => it.saved),
    added: effects.sum(it => it.added),
    families_waiting: effects.count(it => it.waiting > 0),
    longest_wait: effects.map(it => it.waiting).max() else 0,
    trips_change: effects.sum(it => it.trips_change),
    waiting_change: effects.sum(it => it.waiting_change),
  }
}

// `is_second` says that the team would have another practice on the same day.
pub data Rated { choice: Choice, impact: Impact, is_second: Bool, is_best: Bool = false }

// The best fit makes the fewest trips, and then the least waiting. Several may tie, and there's
// none unless it does some good. A second practice in a day saves every family a trip, and would
// always win, so it's left out of the running. `held` is the team's own hours.
pub fn rate(choices: [Choice], held: [Hour], families: [List<Hour>]) -> List<Rated> {
  var rated = choices.map(choice => Rated {
    choice,
    impact: choice.impact_on(families),
    is_second: held.any(hour => hour.date == choice.hour.date and hour != choice.instead_of),
  })

  least_cost = rated.filter(it => it.is_contender()).map(it => it.impact.cost()).min()
  for edit option in rated {
    option.is_best = option.is_contender() and option.impact.cost() == least_cost
  }

  rated
}

// A move has to beat staying put.
fn Rated.is_contender(self) -> Bool {
  if @is_second { return false }
  if @choice.instead_of is none { @impact.saved > 0 } else { @impact.cost() < (0, 0) }
}

fn Impact.cost(self) -> (Int, Int) { (@trips_change, @waiting_change) }
