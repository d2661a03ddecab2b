// The floor schedule, which everyone in the league may see.
import calls
import time { Date }
import server/backend { Now, User }
import ../share/floor_week { FloorHour, FloorWeek }
import ../share/hours { Hour, Week }
import ./arena_clock { has_started, today }
import ./state { Posting, State }
import ./teams

export query schedule(_: User, now: Now, db: State, date: Date?) -> FloorWeek {
  week_of(db, date, now)
}

// The week that has `date` in it, or else this week.
pub fn week_of(db: State, date: Date?, now: Moment) -> FloorWeek {
  claim result.week.monday == (date else today(now)).monday() and is_true_to(db, result)
  claim result.hours.map(it => it.hour) == db.postings_in(result.week).map(row => row.0)

  week = Week(date, today(now))
  FloorWeek {
    week,
    hours: db.postings_in(week).map(((hour, posting)) => shown(db, hour, posting, now)),
  }
}

// The hours at which a household's children practice. Its own week and its coaches' figures both
// start from these.
pub fn practices_of(db: State, household_id: Str, schedule: FloorWeek) -> List<Hour> {
  proved require is_true_to(db, schedule)
  claim every hour: Hour {
    result.has(hour)
      == (schedule.hours.any(it => it.hour == hour) and db.attends(household_id, hour))
  }

  own_children = db.children.all_with_key(it => it.household, household_id).values()
  schedule.hours
    .filter(it => it.team is some(team) and own_children.any(child => child.team_ids.has(team.id)))
    .map(it => it.hour)
}

// The hour's posting, if there's still time to change it.
pub fn upcoming_posting(db: State, hour: Hour, now: Moment) -> Posting {
  posting = db.floor.get(hour) else fail calls.invalid("That hour is no longer on the schedule.")
  if has_started(hour, now) { fail calls.invalid("That hour has already started.") }
  posting
}

pub fn shown(db: State, hour: Hour, posting: Posting, now: Moment) -> FloorHour {
  FloorHour {
    hour,
    team: posting.team_id.map(id => teams.tag_of(db, id)),
    has_started: has_started(hour, now),
  }
}

// Whether each of these hours is posted, and is shown with the team that has it.
pub spec fn is_true_to(db: State, listed: FloorWeek) -> Bool {
  every it in listed.hours {
    db.floor.row(it.hour) is some(saved) and saved.team_id == it.team?.id
  }
}
