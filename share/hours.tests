// A scene starts on Monday, March 1, 2027, at 4 am on the arena's clock.
pub fn march(day: Int) -> Date { Date.of(2027, 3, day) else panic("March has no such day") }

pub fn hour_on(day: Int, hour: Int, minute: Int = 0) -> Hour {
  Hour { date: march(day), start: hour * 60 + minute }
}

pub fn april_on(day: Int, hour: Int) -> Hour {
  Hour { date: Date.of(2027, 4, day) else panic("April has no such day"), start: hour * 60 }
}

test "a week runs from Monday to Sunday" {
  week = Week(march(each(1..=7)), today: march(8))
  expect week.days() == march(1).through(march(7)) and not week.is_current()
  expect Week(none, today: march(14)).monday == march(8)
}

test "the calendar's last week is cut short" {
  last = Date.of(9999, 12, 31) else never
  expect Week(last, today: march(1)).last_day() == last
}
