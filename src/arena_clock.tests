import ../share/hours { hour_on, march }

fn at(utc: Str) -> ArenaTime { ArenaTime(time.parse(utc) else never) }

test "it's still Monday evening at the arena after midnight in UTC" {
  expect at("2027-03-02T01:30:00Z") == ArenaTime { date: march(1), minute: 20 * 60 + 30 }
}

test "an hour starts on the minute, before and after the clocks go forward" {
  expect not at("2027-03-13T22:59:59Z").has_reached(hour_on(13, 18))
  expect at("2027-03-13T23:00:00Z").has_reached(hour_on(13, 18))
  expect not at("2027-03-14T21:59:59Z").has_reached(hour_on(14, 18))
  expect at("2027-03-14T22:00:00Z").has_reached(hour_on(14, 18))
  expect at("2027-03-14T12:00:00Z").has_reached(hour_on(13, 18))
}
