// How a scheduler closes the box, which takes down all of the hours in a stretch of time.
import calls { Seen }
import time { Date }
import server/backend { Now, Staff, Tx }
import ../share/hours { Hour, QuarterHour, earliest_start, latest_start }
import ../share/league { TeamTag }
import ../share/refusals { schedule_changed }
import ./arena_clock { has_started }
import ./posting { Reason }
import ./state { State }
import ./teams

const most_dates = 14

pub data Closure {
  first_day: Date,
  first_time: QuarterHour,
  last_day: Date,
  last_time: QuarterHour,
}

pub data ListedPractice { hour: Hour, team: TeamTag }

// `hour_count` has the open hours in it, as well as the practices.
pub data Preview { hour_count: Int, practices: List<ListedPractice> }

// What a confirmation says of each practice that was listed. With the teams' names too, the longest
// list wouldn't fit in a request.
pub data Booking { hour: Hour, team_id: Text }

// How many hours were taken down, and how many of those were practices.
pub data Closed { hours: Int, practices: Int }

export query preview(_: Staff, now: Now, db: State, closure: Closure) -> Preview {
  claim succeeds == closure.is_allowed()

  // The list has just the practices that would be canceled, in order.
  claim if succeeds {
    are_the_practices(db, closure, now, result.practices.map(it => Booking {
      hour: it.hour,
      team_id: it.team.id,
    }))
  }

  closure.check()
  going = hours_to_go(db, closure, now)
  practices = bookings_at(db, going)
    .map(it => ListedPractice { hour: it.hour, team: teams.tag_of(db, it.team_id) })
  Preview { hour_count: going.size, practices }
}

// allow(mass-assignment): an Hour only says which row is meant.
export mutation confirm(
  _: Staff,
  edit db: State,
  edit tx: Tx,
  closure: Closure,
  seen: Seen<List<Booking>>,
  reason: Reason,
) -> Closed {
  spec shown = seen.value
  spec now = (old tx).now

  // It works exactly if its practices are the ones that were shown, whichever hours are open.
  claim succeeds == (closure.is_allowed() and are_the_practices(old db, closure, now, shown))
  claim if fails { identical(db, old db) }

  // It takes down all of the closure's hours that haven't started, and changes no other.
  claim if succeeds {
    every hour: Hour {
      db.floor.row(hour)
        == if closure.covers(hour) and not has_started(hour, now) {
          none
        } else {
          (old db).floor.row(hour)
        }
    }
  }

  // Each practice that was shown gets a note with the reason, and no other note changes.
  claim if succeeds {
    every key: (Text, Hour) {
      db.practice_notes.row(key)
        == if shown.has(Booking { hour: key.1, team_id: key.0 }) {
          some(:canceled(reason))
        } else {
          (old db).practice_notes.row(key)
        }
    }
  }

  // The scheduler is told how many went.
  claim if succeeds {
    result.practices == shown.size
      and result.hours == (old db).floor.count_in(:all) - db.floor.count_in(:all)
  }

  closure.check()
  going = hours_to_go(db, closure, tx.now)
  bookings = bookings_at(db, going)

  // Two lists of the same practices, both in order, are the same list.
  prove if are_the_practices(db, closure, now, shown) { shown == bookings } by {
    same_members_sorted(shown, bookings, (one, other) => one.hour < other.hour)
  }

  seen.check_unchanged(bookings, message: schedule_changed)
  remove_each(edit db, going, reason)
  Closed { hours: going.size, practices: bookings.size }
}

// An hour that has started stays, since nobody may take one down.
fn hours_to_go(db: State, closure: Closure, now: Moment) -> List<Hour> {
  claim result.strictly_sorted((one, other) => one < other)
  claim every hour: Hour {
    result.has(hour) == (db.is_posted(hour) and closure.covers(hour) and not has_started(hour, now))
  }

  closure.hours().filter(hour => db.floor.has(hour) and not has_started(hour, now))
}

fn bookings_at(db: State, posted: [Hour]) -> List<Booking> {
  proved require posted.strictly_sorted((one, other) => one < other)
  claim result.strictly_sorted((one, other) => one.hour < other.hour)
  claim every booking: Booking {
    result.has(booking) == (posted.has(booking.hour) and db.holds(booking.team_id, booking.hour))
  }

  posted.filter_map(hour => Booking { hour, team_id: try db.floor.get(hour)?.team_id })
}

fn remove_each(edit db: State, going: [Hour], reason: Reason) {
  proved require going.strictly_sorted((one, other) => one < other)
  proved require every hour in going { db.is_posted(hour) }
  claim has_removed_just(db, old db, going, reason)
  claim db.floor.count_in(:all) == (old db).floor.count_in(:all) - going.size

  for done, hour in going {
    invariant has_removed_just(db, old db, going[..done], reason)

    posting.remove_hour(edit db, hour, reason)
  }
}

fn Closure.check(self) {
  claim succeeds == @is_allowed()

  if (@last_day, @last_time) <= (@first_day, @first_time) {
    fail calls.invalid("A closure has to end after it begins.")
  }

  if time.days_between(@first_day, @last_day) >= most_dates {
    fail calls.invalid("A closure can cover up to {most_dates} dates.")
  }
}

// Each hour that would fall in the closure if it were posted, in order.
fn Closure.hours(self) -> List<Hour> {
  claim every hour: Hour { result.has(hour) == @covers(hour) }
  claim result.strictly_sorted((one, other) => one < other)

  var found = List<Hour>()
  for done, date in @first_day.through(@last_day) {
    invariant every other: Hour {
      found.has(other)
        == (@covers(other) and other.date.day_number() < @first_day.day_number() + done)
    }

    for start in earliest_start..=latest_start by 15 {
      invariant found.strictly_sorted((one, other) => one < other)
      invariant every other: Hour {
        found.has(other)
          == (@covers(other)
            and (other.date < date or (other.date == date and other.start < start)))
      }

      hour = Hour { date, start }
      if (date > @first_day or hour.end() > @first_time)
          and (date < @last_day or start < @last_time) {
        found.push(hour)
      }
    }
  }

  found
}

// ## The words that the claims use

// A time on the arena's clock, as one number.
spec fn minutes(date: Date, minute: Int) -> Int { date.day_number() * 24 * 60 + minute }

spec fn Closure.is_allowed(self) -> Bool {
  minutes(@first_day, @first_time) < minutes(@last_day, @last_time)
    and @last_day.day_number() - @first_day.day_number() + 1 <= 14
}

// Whether the hour falls in the closure, even in part.
spec fn Closure.covers(self, hour: Hour) -> Bool {
  minutes(@first_day, @first_time) < minutes(hour.date, hour.start) + 60
    and minutes(hour.date, hour.start) < minutes(@last_day, @last_time)
}

// Whether these are, in order, all of the closure's practices that haven't started.
spec fn are_the_practices(db: State, closure: Closure, now: Moment, listed: [Booking]) -> Bool {
  listed.strictly_sorted((one, other) => one.hour < other.hour) and every booking: Booking {
    listed.has(booking)
      == (db.holds(booking.team_id, booking.hour)
        and closure.covers(booking.hour)
        and not has_started(booking.hour, now))
  }
}

spec fn has_removed_just(db: State, before: State, gone: [Hour], reason: Text) -> Bool {
  (every hour: Hour {
    db.floor.row(hour) == if gone.has(hour) { none } else { before.floor.row(hour) }
  })
    and every key: (Text, Hour) {
      db.practice_notes.row(key)
        == if gone.has(key.1) and before.holds(key.0, key.1) {
          some(:canceled(reason))
        } else {
          before.practice_notes.row(key)
        }
    }
}
