// Days, times and lengths of time, as people say them.
import time { Date }
import ./hours { Hour, Week, Weekday, weekday_of }

pub table weekday_name(day: Weekday) -> Str {
  :monday    => "Monday"
  :tuesday   => "Tuesday"
  :wednesday => "Wednesday"
  :thursday  => "Thursday"
  :friday    => "Friday"
  :saturday  => "Saturday"
  :sunday    => "Sunday"
}

pub fn weekday(date: Date) -> Text { weekday_name(weekday_of(date)) }

pub fn month_day(date: Date) -> Text {
  "{time.month_names[date.month - 1].first_bytes(3)} {date.day}"
}

pub fn week_span(week: Week) -> Text { "{month_day(week.monday)} – {month_day(week.last_day())}" }

pub fn clock(minute: Int) -> Text {
  hour = (minute / 60 + 11) % 12 + 1
  half = if minute / 60 % 24 < 12 { "am" } else { "pm" }
  if minute % 60 == 0 { "{hour} {half}" } else { "{hour}:{(minute % 60).zero_pad(2)} {half}" }
}

pub fn day_and_time(hour: Hour) -> Text { "{weekday(hour.date)} at {clock(hour.start)}" }

pub fn length(minutes: Int) -> Text {
  match (minutes / 60, minutes % 60) {
    (0, rest) => "{rest} min"
    (whole, 0) => "{whole} h"
    (whole, rest) => "{whole} h {rest} min"
  }
}

pub fn possessive(name: Str) -> Text {
  bare = name.trim()  // A name is saved as it was typed, and a phone may add a space.
  if bare.ends_with("s") or bare.ends_with("S") { "{bare}'" } else { "{bare}'s" }
}

expect [360, 705, 720, 795, 1440].map(clock) == ["6 am", "11:45 am", "12 pm", "1:15 pm", "12 am"]
expect [0, 45, 60, 135].map(length) == ["0 min", "45 min", "1 h", "2 h 15 min"]

expect ["Tyke", "Hawks", "U9 GIRLS", "Hawks ", "Sioux"].map(possessive)
  == ["Tyke's", "Hawks'", "U9 GIRLS'", "Hawks'", "Sioux's"]
