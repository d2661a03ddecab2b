// The floor schedule, which everyone in the league may see.
import time { Date }
import server/backend { Now, User }
import ../share/hours { Hour, Week }
import ./arena_clock { ArenaTime }
import ./state { State }
import ./teams { TeamTag }

// `team` is none while the hour is open.
pub data FloorHour { hour: Hour, team: TeamTag?, has_started: Bool }
pub data FloorWeek { week: Week, hours: List<FloorHour> }

export query schedule(_: User, now: Now, db: State, date: Date?) -> FloorWeek {
  clock = ArenaTime(now)
  week = clock.week_of(date)
  hours = db.postings_in(week).map(((hour, posting)) => FloorHour {
    hour,
    team: posting.team_id.map(id => teams.tag_of(db, id)),
    has_started: clock.has_reached(hour),
  })

  FloorWeek { week, hours }
}
