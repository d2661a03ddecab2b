// The floor schedule, which everyone in the league may see.
import time { Date }
import server/backend { Now, User }
import ../share/hours { Hour, Week }
import ./arena_clock { has_started, today }
import ./state { Posting, State }
import ./teams { TeamTag }

// `team` is none while the hour is open.
pub data FloorHour { hour: Hour, team: TeamTag?, has_started: Bool }
pub data FloorWeek { week: Week, hours: List<FloorHour> }

export query schedule(_: User, now: Now, db: State, date: Date?) -> FloorWeek {
  week_of(db, date, now)
}

// The week that has `date` in it, or else this week.
pub fn week_of(db: State, date: Date?, now: Moment) -> FloorWeek {
  week = Week(date, today(now))
  FloorWeek {
    week,
    hours: db.postings_in(week).map(((hour, posting)) => shown(db, hour, posting, now)),
  }
}

pub fn shown(db: State, hour: Hour, posting: Posting, now: Moment) -> FloorHour {
  FloorHour {
    hour,
    team: posting.team_id.map(id => teams.tag_of(db, id)),
    has_started: has_started(hour, now),
  }
}
