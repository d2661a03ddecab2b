// How a scheduler closes the box, which takes down all of the hours in a stretch of time.
import calls { Seen }
import time { Date }
import server/backend { Now, Staff, Tx }
import ../share/deeds { schedule_changed }
import ../share/hours { Hour, QuarterHour, earliest_start, latest_start }
import ./arena_clock { has_started }
import ./posting { Reason }
import ./state { State }
import ./teams { TeamTag }

const most_dates = 14

pub data Closure {
  first_day: Date,
  first_time: QuarterHour,
  last_day: Date,
  last_time: QuarterHour,
}

pub data ListedPractice { hour: Hour, team: TeamTag }

// `hour_count` has the open hours in it, as well as the practices.
pub data Preview { hour_count: Int, practices: List<ListedPractice> }

// What a confirmation says of each practice that was listed. With the teams' names too, the longest
// list wouldn't fit in a request.
pub data Booking { hour: Hour, team_id: Text }

// How many hours were taken down, and how many of those were practices.
pub data Closed { hours: Int, practices: Int }

export query preview(_: Staff, now: Now, db: State, closure: Closure) -> Preview {
  closure.check()
  going = hours_to_go(db, closure, now)
  practices = bookings_at(db, going)
    .map(it => ListedPractice { hour: it.hour, team: teams.tag_of(db, it.team_id) })
  Preview { hour_count: going.size, practices }
}

// allow(mass-assignment): an Hour only says which row is meant.
export mutation confirm(
  _: Staff,
  edit db: State,
  edit tx: Tx,
  closure: Closure,
  seen: Seen<List<Booking>>,
  reason: Reason,
) -> Closed {
  closure.check()
  going = hours_to_go(db, closure, tx.now)
  bookings = bookings_at(db, going)
  seen.check_unchanged(bookings, message: schedule_changed)
  for hour in going { posting.remove_hour(edit db, hour, reason) }
  Closed { hours: going.size, practices: bookings.size }
}

// An hour that has started stays, since nobody may take one down.
fn hours_to_go(db: State, closure: Closure, now: Moment) -> List<Hour> {
  closure.hours().filter(hour => db.floor.has(hour) and not has_started(hour, now))
}

fn bookings_at(db: State, posted: [Hour]) -> List<Booking> {
  posted.filter_map(hour => Booking { hour, team_id: try db.floor.get(hour)?.team_id })
}

fn Closure.check(self) {
  if (@last_day, @last_time) <= (@first_day, @first_time) {
    fail calls.invalid("A closure has to end after it begins.")
  }

  if time.days_between(@first_day, @last_day) >= most_dates {
    fail calls.invalid("A closure can cover up to {most_dates} dates.")
  }
}

// Each hour that would fall in the closure if it were posted, in order.
fn Closure.hours(self) -> List<Hour> {
  var found = List<Hour>()
  for date in @first_day.through(@last_day) {
    for start in earliest_start..=latest_start by 15 {
      hour = Hour { date, start }
      if (date > @first_day or hour.end() > @first_time)
          and (date < @last_day or start < @last_time) {
        found.push(hour)
      }
    }
  }

  found
}
