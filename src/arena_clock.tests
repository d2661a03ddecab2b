import ../share/hours { hour_on, march }

fn at(utc: Str) -> Moment { time.parse(utc) else never }

test "it's still Monday evening at the arena after midnight in UTC" {
  expect today(at("2027-03-02T01:30:00Z")) == march(1)
}

test "an hour starts on the minute, before and after the clocks go forward" {
  expect not has_started(hour_on(13, 18), at("2027-03-13T22:59:59Z"))
  expect has_started(hour_on(13, 18), at("2027-03-13T23:00:00Z"))
  expect not has_started(hour_on(14, 18), at("2027-03-14T21:59:59Z"))
  expect has_started(hour_on(14, 18), at("2027-03-14T22:00:00Z"))
  expect has_started(hour_on(13, 18), at("2027-03-14T12:00:00Z"))
}

test "a day's first and last hours start when the arena's clock says so, for years ahead" {
  year = each(2027, 2028, 2038, 2100)
  for date in (Date.of(year, 1, 1) else never).through(Date.of(year, 12, 31) else never) {
    for hour in [6, 23] {
      local = arena_zone.to_local(moment_of(date, hour * 60))
      expect (local.date, "{local.time}".first_bytes(5)) == (date, "{hour.zero_pad(2)}:00")
    }
  }
}
