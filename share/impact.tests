import time
import ./hours { hour_on, march }
import ./trips { live_through }

fn effect(
  saved: Int = 0,
  added: Int = 0,
  trips: Int = 0,
  waiting: Int = 0,
  left: Int = 0,
  change: Int = 0,
) -> Effect {
  Effect { saved, added, waiting, waiting_left: left, trips_change: trips, waiting_change: change }
}

fn best_hours(hours_open: [Hour], instead_of: Hour?, families: [List<Hour>]) -> List<Hour> {
  rated = rate(hours_open.map(hour => Choice { hour, instead_of }), [], families)
  rated.filter(it => it.is_best).map(it => it.choice.hour)
}

test "one more practice saves a trip on an evening when the family comes anyway" {
  week = [hour_on(2, 19)]
  expect Choice { hour: hour_on(2, 20) }.effect_on(week) == effect(saved: 1)
  expect Choice { hour: hour_on(2, 17) }.effect_on(week)
    == effect(saved: 1, waiting: 60, change: 60)
  expect Choice { hour: hour_on(3, 19) }.effect_on(week) == effect(added: 1, trips: 1)
  expect Choice { hour: hour_on(3, 19) }.effect_on([]) == effect(added: 1, trips: 1)
}

test "an hour in a family's gap shortens their wait" {
  week = [hour_on(2, 17), hour_on(2, 20), hour_on(4, 17), hour_on(4, 19)]
  expect Choice { hour: hour_on(2, 18) }.effect_on(week)
    == effect(saved: 1, waiting: 60, change: -60)
}

test "one more practice saves a family just one trip, even if it joins two of theirs" {
  week = [hour_on(6, 9), hour_on(6, 13)]
  expect Choice { hour: hour_on(6, 11) }.effect_on(week)
    == effect(saved: 1, trips: -1, waiting: 120, change: 120)
}

test "a move is compared with the week as it stands" {
  from = hour_on(3, 17)
  moving = Choice { hour: hour_on(2, 18), instead_of: from }
  expect moving.effect_on([from]) == effect()
  expect moving.effect_on([hour_on(2, 17), from]) == effect(saved: 1, trips: -1)
  expect moving.effect_on([from, hour_on(3, 19)]) == effect(added: 1, trips: 1, change: -60)
}

test "a move's wait includes the evening that it leaves a gap in, and counts no evening twice" {
  from = hour_on(2, 18)
  week = [hour_on(2, 17), from, hour_on(2, 20), hour_on(4, 17)]
  expect Choice { hour: hour_on(4, 19), instead_of: from }.effect_on(week)
    == effect(waiting: 180, left: 120, change: 120)
  expect Choice { hour: hour_on(2, 21), instead_of: from }.effect_on(week)
    == effect(waiting: 120, change: 60)
  expect Choice { hour: hour_on(4, 18), instead_of: week[0] }.effect_on(week) == effect()
}

test "a move saves or adds two trips if the family's week really has two fewer or two more" {
  (alone, between) = (hour_on(3, 17), hour_on(6, 11))
  (morning, afternoon) = (hour_on(6, 9), hour_on(6, 13))
  expect Choice { hour: between, instead_of: alone }.effect_on([alone, morning, afternoon])
    == effect(saved: 2, trips: -2, waiting: 120, change: 120)
  expect Choice { hour: alone, instead_of: between }.effect_on([morning, between, afternoon])
    == effect(added: 2, trips: 2, change: -120)
}

test "a team's figures add up its families, but its wait is the longest one" {
  families: List<List<Hour>> = [[hour_on(2, 18)], [hour_on(2, 19)], [hour_on(2, 20)], []]
  expect Choice { hour: hour_on(2, 17) }.impact_on(families) == Impact {
    saved: 3,
    added: 1,
    families_waiting: 2,
    longest_wait: 120,
    trips_change: 1,
    waiting_change: 180,
  }
}

test "the best fit has the fewest trips and then the least waiting, and may be a tie" {
  open = [hour_on(2, 17), hour_on(2, 18), hour_on(2, 20), hour_on(3, 17)]
  expect best_hours(open, none, [[hour_on(2, 19)]]) == [hour_on(2, 18), hour_on(2, 20)]
  expect best_hours(open, none, [[hour_on(3, 21)]]) == [hour_on(3, 17)]
  expect best_hours(open, none, [[]]).is_empty() and best_hours([], none, []).is_empty()
}

test "the best fit goes by the trips that families would make, and not by those called saved" {
  // Saturday takes one trip from the first family and gives the second one. Tuesday makes just as
  // many trips, with four times the waiting.
  (saturday, tuesday, late) = (hour_on(6, 11), hour_on(2, 17), hour_on(2, 22))
  families: List<List<Hour>> = [[late, hour_on(6, 9), hour_on(6, 13)], [late]]
  expect best_hours([tuesday, saturday], none, families) == [saturday]
}

test "a move that adds more trips than it saves is never the best fit" {
  from = hour_on(3, 17)
  gains: List<Hour> = [hour_on(2, 17), from]
  loses: List<Hour> = [from, hour_on(3, 18)]
  expect best_hours([hour_on(2, 18)], from, [gains, loses, loses]).is_empty()
  expect best_hours([hour_on(2, 18)], from, [gains, gains, loses]).size == 1
}

test "a team's second practice in a day isn't the best fit, though it saves the most trips" {
  own = hour_on(3, 17)
  choices = [Choice { hour: hour_on(2, 18) }, Choice { hour: hour_on(3, 18) }]
  rated = rate(choices, [own], [[hour_on(2, 17), own], [own]])
  expect rated.map(it => (it.impact.saved, it.is_best)) == [(1, true), (2, false)]
  expect not rate([Choice { hour: hour_on(3, 18), instead_of: own }], [own], [])[0].is_second
}

// One of 24 evening hours, from 4 pm to midnight on three days.
type Slot = Int where 0 <= it < 24

fn hour_of(slot: Slot) -> Hour { hour_on(2 + slot / 8, 16 + slot % 8) }
fn evenings_out(slots: [Slot]) -> Int { Set.of(slots.map(slot => slot / 8)).size }

// Counts each empty hour that has a practice on both sides of it that evening.
fn waiting_on(evening: Int, slots: [Slot]) -> Int {
  own = slots.filter(slot => slot / 8 == evening)
  var minutes = 0
  for slot in 0..24 {
    if own.all(it => it != slot) and own.any(it => it < slot) and own.any(it => it > slot) {
      minutes += 60
    }
  }

  minutes
}

test "an evening hour's figures match a count of evenings and empty hours" (
  taken: Set<Slot>,
  chosen: Slot,
  is_move: Bool,
) {
  var before = List<Slot>()
  for slot in taken {
    if slot != chosen { before.push(slot) }
  }

  given_up: Slot? = if is_move { before.first() } else { none }
  after = before.filter(slot => slot != given_up) + [chosen]

  choice = Choice { hour: hour_of(chosen), instead_of: given_up.map(hour_of) }
  found = choice.effect_on(before.sorted().map(hour_of))
  more = evenings_out(after) - evenings_out(before)
  is_saved = if given_up is none { more == 0 } else { more < 0 }
  expect (found.saved, found.added) == (Int(is_saved), Int(more > 0))
  left = if given_up is some(slot)
      and slot / 8 != chosen / 8
      and waiting_on(slot / 8, after) > waiting_on(slot / 8, before) {
    waiting_on(slot / 8, after)
  } else {
    0
  }

  expect (found.waiting, found.waiting_left) == (waiting_on(chosen / 8, after) + left, left)
  expect found.waiting_change
    == [0, 1, 2].sum(day => waiting_on(day, after) - waiting_on(day, before))
}

// ## A plain model of a whole team's figures, at any time of day

type Holder = nobody | own_team | otters | pines | wolves
type Quarters = Int where 0 <= it <= 9

// A posted hour, which starts `gap` quarter hours after the one before it ends.
data Posted { gap: Quarters, holder: Holder }
type Day = List<Posted> where it.size <= 12

// The other teams that a family has children on.
data Siblings { otters: Bool, pines: Bool, wolves: Bool }
type Roster = List<Siblings> where it.size <= 6

fn lay_out(days: [Day]) -> List<(Hour, Holder)> {
  var floor = List<(Hour, Holder)>()
  for index, day in days {
    var free_from = [15, 11, 6][index] * 60
    for posted in day {
      start = free_from + posted.gap * 15
      if start > 23 * 60 { break }
      floor.push((hour_on(5 + index, 0, start), posted.holder))
      free_from = start + 60
    }
  }

  floor
}

fn Siblings.attend(self, holder: Holder) -> Bool {
  match holder {
    :nobody => false
    :own_team => true
    :otters => @otters
    :pines => @pines
    :wolves => @wolves
  }
}

fn plain_effect(choice: Choice, practices: [Hour]) -> Effect {
  before = live_through(practices)
  after = live_through(practices.filter(hour => hour != choice.instead_of) + [choice.hour])
  trip =
    after.first_where(it => it.date == choice.hour.date and it.leave > choice.hour.start) else never
  waiting_left = after.sum(it => {
    from = choice.instead_of else return 0
    if it != trip and it.date == from.date and it.arrive < from.start < it.leave {
      it.waiting
    } else {
      0
    }
  })

  comes_anyway = trip.leave - trip.arrive > 60
  more = after.size - before.size
  is_new = choice.instead_of is none
  Effect {
    saved: if is_new { Int(comes_anyway) } else { max(0, -more) },
    added: if is_new { Int(not comes_anyway) } else { max(0, more) },
    waiting: trip.waiting + waiting_left,
    waiting_left,
    trips_change: more,
    waiting_change: after.sum(it => it.waiting) - before.sum(it => it.waiting),
  }
}

fn plain_impact(choice: Choice, families: [List<Hour>]) -> Impact {
  var total = Impact {
    saved: 0,
    added: 0,
    families_waiting: 0,
    longest_wait: 0,
    trips_change: 0,
    waiting_change: 0,
  }

  for practices in families {
    one = plain_effect(choice, practices)
    total.saved += one.saved
    total.added += one.added
    if one.waiting > 0 { total.families_waiting += 1 }
    if one.waiting > total.longest_wait { total.longest_wait = one.waiting }
    total.trips_change += one.trips_change
    total.waiting_change += one.waiting_change
  }

  total
}

fn plain_rate(choices: [Choice], held: [Hour], families: [List<Hour>]) -> List<Rated> {
  options = choices.map(choice => {
    held_after = held.filter(hour => hour != choice.instead_of) + [choice.hour]
    is_second = held_after.count(hour => hour.date == choice.hour.date) > 1
    Rated { choice, impact: plain_impact(choice, families), is_second }
  })

  running = options.filter(it => not it.is_second and is_any_good(it))
  fewest_trips =
    running.filter(it => running.all(other => it.impact.trips_change <= other.impact.trips_change))
  best = fewest_trips.filter(
    it => fewest_trips.all(other => it.impact.waiting_change <= other.impact.waiting_change)
  )
  options.map(it => Rated { ..it, is_best: best.has(it) })
}

fn is_any_good(option: Rated) -> Bool {
  Impact { saved, trips_change, waiting_change, .. } = option.impact
  if option.choice.instead_of is none { return saved > 0 }
  trips_change < 0 or (trips_change == 0 and waiting_change < 0)
}

test "every open hour's figures and the best fit match a team whose families live through it" (
  friday: Day,
  saturday: Day,
  sunday: Day,
  roster: Roster,
) {
  floor = lay_out([friday, saturday, sunday])
  open = floor.filter(it => it.1 == :nobody).map(it => it.0)
  held = floor.filter(it => it.1 == :own_team).map(it => it.0)
  families = roster.map(siblings => floor.filter(it => siblings.attend(it.1)).map(it => it.0))

  // The last round has no hour to give up, so it's for one more practice.
  for round in 0..=held.size {
    choices = open.map(hour => Choice { hour, instead_of: held.get(round) })
    expect rate(choices, held, families) == plain_rate(choices, held, families)
  }
}

// ## The harm, whatever the figures are taken to mean

fn minutes_waited_on(date: time.Date, practices: [Hour]) -> Int {
  live_through(practices.filter(hour => hour.date == date)).sum(trip => trip.waiting)
}

test "no choice gives a family more new waiting than its coach is shown" (
  friday: Day,
  saturday: Day,
  sunday: Day,
) {
  floor = lay_out([friday, saturday, sunday])
  before = floor.filter(it => it.1 != :nobody).map(it => it.0)
  for (hour, _) in floor.filter(it => it.1 == :nobody) {
    for round in 0..=before.size {
      choice = Choice { hour, instead_of: before.get(round) }
      after = before.filter(it => it != choice.instead_of) + [hour]

      // A shorter wait on one day doesn't excuse a longer one on another.
      new_waiting = [5, 6, 7].map(march).sum(date => {
        max(0, minutes_waited_on(date, after) - minutes_waited_on(date, before))
      })

      expect new_waiting <= choice.effect_on(before).waiting
    }
  }
}
