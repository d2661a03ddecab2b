// Why one more practice adds a trip only for a family that isn't at the box anyway.
part of impact

proof fn one_more_practice(practices: [Hour], hour: Hour, then: [Hour]) {
  require is_permutation(then, practices + [hour]) and not practices.has(hour)
  claim if comes_anyway(practices, hour) {
    trip_count(then) <= trip_count(practices)
  } else {
    trip_count(then) == trip_count(practices) + 1
  }

  prove every it: Hour {
    needs_a_trip(it, then) == (needs_a_trip(it, practices) and not stays_on(hour, it))
  }

  spec kept = practices.count(it => needs_a_trip(it, then))
  spec spared = practices.count(it => needs_a_trip(it, practices) and stays_on(hour, it))
  prove trip_count(then) == kept + Int(needs_a_trip(hour, practices))
  prove trip_count(practices) == kept + spared
  if needs_a_trip(hour, practices)
      and practices.first_where(it => stays_on(hour, it)) is some(later) {
    spares_a_trip(practices, hour, later)
  }
}

// A family that comes for `hour` and stays on no longer needs the trip to its next practice.
proof fn spares_a_trip(practices: [Hour], hour: Hour, later: Hour) {
  require needs_a_trip(hour, practices) and not practices.has(hour)
  require practices.has(later) and stays_on(hour, later)
  claim any next in practices { needs_a_trip(next, practices) and stays_on(hour, next) }
  decreases later.start

  if practices.first_where(it => stays_on(it, later)) is some(between) {
    spares_a_trip(practices, hour, between)
  }
}
