// Hours and weeks, as the clock and the calendar on the arena's wall show them. A time of day is a
// number of minutes since midnight.
import json { Json }
import time { Date }

pub const hour_length = 60
pub const earliest_start = 6 * 60
pub const latest_start = 23 * 60
pub const midnight = 24 * 60  // at the end of the day

// These limits keep an hour clear of midnight, and of the night when the clocks change.
pub type Start = Int
  where earliest_start <= it <= latest_start and it % 15 == 0,
    "Start on a quarter hour, from 6 am to 11 pm."

pub type QuarterHour = Int
  where earliest_start <= it <= midnight and it % 15 == 0,
    "Choose a quarter hour, from 6 am to midnight."

pub data Hour { date: Date, start: Start }

pub Hour is Ordered
pub Hour is Json

pub fn Hour.end(self) -> Int {
  claim result == @start + 60

  @start + hour_length
}

// The same weekday and time on the arena's clock, unless the calendar has ended by then.
pub fn Hour.weeks_later(self, weeks: Int) -> Hour? {
  Hour { date: try @date.plus_days(7 * weeks), start: @start }
}

pub fn first_hour(date: Date) -> Hour { Hour { date, start: earliest_start } }
pub fn last_hour(date: Date) -> Hour { Hour { date, start: latest_start } }

// Whether these are two different hours that share some minutes.
pub spec fn Hour.clashes_with(self, other: Hour) -> Bool {
  @date == other.date
    and @start != other.start
    and @start < other.start + 60
    and other.start < @start + 60
}

pub type Weekday = monday | tuesday | wednesday | thursday | friday | saturday | sunday

pub fn weekday_of(date: Date) -> Weekday { Weekday.all[date.weekday() - 1] }

// Whether two dates fall between the same Monday and Sunday. Day 4 was Monday, January 5, 1970.
pub spec fn share_a_week(one: Date, other: Date) -> Bool {
  (one.day_number() - 4).floor_div(7) == (other.day_number() - 4).floor_div(7)
}

// The code tells weeks apart by their Mondays.
pub proof fn mondays_tell_weeks_apart(one: Date, other: Date) {
  claim (one.monday() == other.monday()) == share_a_week(one, other)
}

// A week that someone is looking at. `today` comes from the server, whose date is the arena's.
pub data Week { monday: Date, today: Date }

// The week that has `date` in it, or else this week.
pub fn Week.new(date: Date?, today: Date) -> Week {
  Week { monday: (date else today).monday(), today }
}

pub fn Week.days(self) -> List<Date> { Weekday.all.filter_map(day => @monday.plus_days(Int(day))) }

pub fn Week.last_day(self) -> Date {
  claim every date: Date { @has(date) == (@monday <= date and date <= result) }

  @days().last() else @monday
}

pub fn Week.is_current(self) -> Bool { @monday == @today.monday() }
pub fn Week.first_hour(self) -> Hour { first_hour(@monday) }
pub fn Week.last_hour(self) -> Hour { last_hour(@last_day()) }

pub spec fn Week.has(self, date: Date) -> Bool {
  0 <= date.day_number() - @monday.day_number() <= 6
}
