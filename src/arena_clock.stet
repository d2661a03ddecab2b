// The time at the arena, which is the same for everyone wherever their device is.
import time { Date }
import tzdata
import ../share/hours { Hour, Week }

const arena_zone = tzdata.load("America/Toronto") else panic("there's no such time zone")

pub data ArenaTime { date: Date, minute: Int }

pub fn ArenaTime.new(now: Moment) -> ArenaTime {
  local = arena_zone.to_local(now)
  ArenaTime { date: local.date, minute: local.time.hour * 60 + local.time.minute }
}

pub fn ArenaTime.has_reached(self, hour: Hour) -> Bool {
  hour.date < @date or (hour.date == @date and hour.start <= @minute)
}

pub fn ArenaTime.week_of(self, date: Date?) -> Week { Week(date, today: @date) }
