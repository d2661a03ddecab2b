// The time at the arena, which is the same for everyone wherever their device is.
import time { Date }
import tzdata
import ../share/hours { Hour }

const arena_zone = tzdata.load("America/Toronto") else panic("there's no such time zone")

pub fn today(now: Moment) -> Date { arena_zone.to_local(now).date }

// The moment at which the arena's clock shows this many minutes past midnight.
pub fn moment_of(date: Date, minute: Int) -> Moment {
  // The clocks only change at night, so noon's offset from UTC is right for all of a day's hours.
  offset = arena_zone.offset_at(date.start_of_day() + 17h)
  date.start_of_day() + 1m * minute - 1s * offset.seconds
}

pub fn has_started(hour: Hour, now: Moment) -> Bool { now >= moment_of(hour.date, hour.start) }
