import time { Date }
import ./hours { hour_on }

test "a weekly deed keeps its weekdays and times, though the clocks change on March 14" {
  expect Deed.move(hour_on(7, 6), hour_on(1, 23)).weekly(3) == [
    :move(hour_on(7, 6), hour_on(1, 23)),
    :move(hour_on(14, 6), hour_on(8, 23)),
    :move(hour_on(21, 6), hour_on(15, 23)),
  ]
  expect Deed.release(hour_on(2, 18)).weekly(52).last()?.hour().date == Date.of(2028, 2, 22)
}

test "the weeks stop where the calendar does" {
  late = Hour { date: Date.of(9999, 12, 24) else never, start: 18 * 60 }
  expect Deed.reserve(late).weekly(52).map(it => it.hour().date.day) == [24, 31]
}
