// What taking an open hour would mean for a team's families.
part impact_lemmas

import ./hours { Hour }
import ./trips { Trip, needs_a_trip, stays_on, trip_count, trips_for }

// An open hour, either as one more practice or in place of one that the team has.
pub data Choice { hour: Hour, instead_of: Hour? = none }

// A family's practices as they would be after this choice, in order.
pub fn Choice.applied_to(self, practices: [Hour]) -> List<Hour> {
  claim is_permutation(result, practices.filter(hour => hour != @instead_of) + [@hour])

  var changed = practices.filter(hour => hour != @instead_of)
  changed.push(@hour)
  changed.sorted()
}

// What a choice does to one family. `waiting` is the minutes that they'd wait on the trip that has
// the hour in it, and on any other that a move leaves a gap in. `waiting_left` is that other
// trip's share. The two changes are how many more trips and minutes of waiting their week has.
pub data Effect {
  saved: Int,
  added: Int,
  waiting: Int,
  waiting_left: Int,
  trips_change: Int,
  waiting_change: Int,
}

// `practices` is the family's week as it stands.
pub fn Choice.effect_on(self, practices: [Hour]) -> Effect {
  require not practices.has(@hour)  // It's an open hour.

  // Nobody is said both to gain and to lose a trip, or to wait less than no time.
  claim min(result.saved, result.added) == 0 and 0 <= result.waiting_left <= result.waiting

  // One more practice saves one trip for a family that's at the box anyway, or else adds one.
  claim if @instead_of is none {
    (result.saved, result.added) == if comes_anyway(practices, @hour) { (1, 0) } else { (0, 1) }
  }

  // A move saves or adds as many trips as the family's week loses or gains.
  claim if @instead_of is not none { result.added - result.saved == result.trips_change }

  // The other figures are those of the week that the family would then have.
  claim if @applied_to(practices) returns then {
    result.trips_change == trip_count(then) - trip_count(practices)
      and result.waiting_change
        == trips_for(then).sum(it => it.waiting) - trips_for(practices).sum(it => it.waiting)
  }

  // The wait is that of the hour's own trip, and of any other that runs through the hour given up.
  claim if @applied_to(practices) returns then {
    (any it in trips_for(then) {
      it.covers(@hour) and it.waiting == result.waiting - result.waiting_left
    })
      and if @instead_of is some(from)
          and (any it in trips_for(then) { it.covers(from) and not it.covers(@hour) }) {
            any it in trips_for(then) { it.covers(from) and it.waiting == result.waiting_left }
          } else {
            result.waiting_left == 0
          }
  }

  (before, after) = (trips_for(practices), trips_for(@applied_to(practices)))
  trip = after.first_where(it => it.covers(@hour)) else panic("every practice is in a trip")
  waiting_left = after.first_where(it => @leaves_a_gap_in(it))?.waiting else 0

  proof if @instead_of is none { one_more_practice(practices, @hour, @applied_to(practices)) }
  trips_change = after.size - before.size
  Effect {
    // One more practice would usually cost a trip, so it saves that one if it doesn't.
    saved: if @instead_of is none { Int(trips_change <= 0) } else { max(0, -trips_change) },
    added: max(0, trips_change),
    waiting: trip.waiting + waiting_left,
    waiting_left,
    trips_change,
    waiting_change: total_waiting(after) - total_waiting(before),
  }
}

// Whether this is some other trip, on which the family would sit through the hour that's given up.
fn Choice.leaves_a_gap_in(self, trip: Trip) -> Bool {
  @instead_of is some(given_up) and trip.covers(given_up) and not trip.covers(@hour)
}

fn total_waiting(week: [Trip]) -> Int { week.sum(trip => trip.waiting) }

// What a choice does to all of a team's families.
pub data Impact {
  saved: Int,
  added: Int,
  families_waiting: Int,
  longest_wait: Int,
  trips_change: Int,
  waiting_change: Int,
}

pub fn Choice.impact_on(self, families: [List<Hour>]) -> Impact {
  // With one more practice, each family counts once, as a trip that's either saved or added.
  claim if @instead_of is none {
    result.saved == families.count(practices => comes_anyway(practices, @hour))
      and result.saved + result.added == families.size
  }

  // Each total is made of the families' own figures.
  claim if every practices in families { @effect_on(practices) returns _ } {
    result.adds_up(families.map(practices => @effect_on(practices)))
  }

  effects = families.map(practices => @effect_on(practices))
  Impact {
    saved: effects.sum(it => it.saved),
    added: effects.sum(it => it.added),
    families_waiting: effects.count(it => it.waiting > 0),
    longest_wait: effects.map(it => it.waiting).max() else 0,
    trips_change: effects.sum(it => it.trips_change),
    waiting_change: effects.sum(it => it.waiting_change),
  }
}

// `is_second` says that the team would have another practice on the same day.
pub data Rated { choice: Choice, impact: Impact, is_second: Bool, is_best: Bool = false }

// The best fit makes the fewest trips, and then the least waiting. Several may tie, and there's
// none unless it does some good. A second practice in a day saves every family a trip, and would
// always win, so it's left out of the running. `held` is the team's own hours.
pub fn rate(choices: [Choice], held: [Hour], families: [List<Hour>]) -> List<Rated> {
  // Each choice gets its own figures.
  claim result.map(it => it.choice) == choices
  claim every it in result { it.impact == it.choice.impact_on(families) }
  claim every it in result {
    it.is_second == any kept in held {
      kept != it.choice.instead_of and kept.date == it.choice.hour.date
    }
  }

  // An hour is the best fit exactly if it's in the running, and none that's in it does better.
  claim every it in result {
    it.is_best
      == (it.is_in_the_running() and every other in result {
        not (other.is_in_the_running() and other.impact.beats(it.impact))
      })
  }

  var rated = choices.map(choice => Rated {
    choice,
    impact: choice.impact_on(families),
    is_second: held.any(hour => hour.date == choice.hour.date and hour != choice.instead_of),
  })

  least_cost = rated.filter(it => it.is_contender()).map(it => it.impact.cost()).min()
  for edit option in rated {
    option.is_best = option.is_contender() and option.impact.cost() == least_cost
  }

  rated
}

// A move has to beat staying put.
fn Rated.is_contender(self) -> Bool {
  if @is_second { return false }
  if @choice.instead_of is none { @impact.saved > 0 } else { @impact.cost() < (0, 0) }
}

fn Impact.cost(self) -> (Int, Int) { (@trips_change, @waiting_change) }

// ## The words that the claims use

// Whether a family would stay on for this hour, or stay on from it for another practice.
spec fn comes_anyway(practices: [Hour], hour: Hour) -> Bool {
  any other in practices { stays_on(other, hour) or stays_on(hour, other) }
}

spec fn Impact.adds_up(self, effects: [Effect]) -> Bool {
  @saved == effects.sum(it => it.saved)
    and @added == effects.sum(it => it.added)
    and @trips_change == effects.sum(it => it.trips_change)
    and @waiting_change == effects.sum(it => it.waiting_change)
    and @families_waiting == effects.count(it => it.waiting > 0)
    and (every it in effects { it.waiting <= @longest_wait })
    and (@longest_wait == 0 or any it in effects { it.waiting == @longest_wait })
}

spec fn Rated.is_in_the_running(self) -> Bool {
  beats_staying_put =
    @impact.trips_change < 0 or (@impact.trips_change == 0 and @impact.waiting_change < 0)
  not @is_second and if @choice.instead_of is none { @impact.saved > 0 } else { beats_staying_put }
}

spec fn Impact.beats(self, other: Impact) -> Bool {
  @trips_change < other.trips_change
    or (@trips_change == other.trips_change and @waiting_change < other.waiting_change)
}
