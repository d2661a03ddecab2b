// How a scheduler puts hours on the schedule, and takes them down.
import calls { Seen }
import time { Date }
import server/backend { Staff, Tx }
import ../share/floor_week { FloorHour }
import ../share/hours { Hour, Start, Weekday, first_hour, hour_length, last_hour, weekday_of }
import ./arena_clock { has_started }
import ./floor
import ./state { Posting, State }

pub type Reason = Text where it.char_count() <= 200, "Keep it to 200 characters."
pub type HourCount = Int where 1 <= it <= 18, "Choose from 1 to 18 hours."
pub type Changeover = Int where 0 <= it <= 30 and it % 15 == 0, "Choose 0, 15 or 30 minutes."

// The same run of hours on some days of each week. `changeover` is the minutes between two hours.
pub data Pattern {
  first_day: Date,
  last_day: Date,
  weekdays: List<Weekday>,
  first_start: Start,
  hours_a_day: HourCount,
  changeover: Changeover = 0,
}

// How many of a pattern's hours were posted, and how many were left out for each reason.
pub data Posted { added: Int = 0, overlapping: Int = 0, past: Int = 0 }

export mutation post(_: Staff, edit db: State, edit tx: Tx, pattern: Pattern) -> Posted {
  var posted = Posted {}
  for hour in pattern.hours() {
    invariant every changed: Hour {
      identical(db.floor.row(changed), (old db).floor.row(changed))
        or (not (old db).is_posted(changed)
          and db.floor.row(changed) == Posting {}
          and not has_started(changed, tx.now))
    }

    invariant every added: Hour {
      every other: Hour {
        if db.is_posted(added) and not (old db).is_posted(added) and db.is_posted(other) {
          not added.clashes_with(other)
        }
      }
    }

    if has_started(hour, tx.now) {
      posted.past += 1
    } else if db.floor.has(hour) or db.overlaps_another(hour) {
      posted.overlapping += 1
    } else {
      db.floor.insert(hour, Posting {})
      posted.added += 1
    }
  }

  if posted.added > 0 { return posted }
  if posted.overlapping == 0 { fail calls.invalid("Those hours have already passed.") }
  fail calls.invalid("Those hours overlap ones that are already posted.")
}

// This is refused if a team has taken the hour since the scheduler saw it.
// allow(mass-assignment): an Hour only says which row is meant.
export mutation take_down(
  _: Staff,
  edit db: State,
  edit tx: Tx,
  seen: Seen<FloorHour>,
  reason: Reason,
) {
  spec asked = seen.value.hour

  // A scheduler can take down any hour that hasn't started, if it's still as they saw it.
  claim succeeds
    == ((old db).floor.row(asked) is some(saved)
      and not has_started(asked, tx.now)
      and seen.value == floor.shown(old db, asked, saved, tx.now))

  // It's then gone, its families are given the reason, and no other hour changes.
  claim if succeeds {
    not db.is_posted(asked) and db.floor.differs_only_at(old db.floor, asked)
  }

  claim if succeeds and (old db).floor.row(asked)?.team_id is some(holder_id) {
    db.practice_notes.row((holder_id, asked)) == some(:canceled(reason))
  }

  hour = seen.value.hour
  posting = floor.upcoming_posting(db, hour, tx.now)
  seen.check_unchanged(floor.shown(db, hour, posting, tx.now))
  remove_hour(edit db, hour, reason)
}

// If a team has the hour, this cancels its practice, and leaves its families a note.
pub fn remove_hour(edit db: State, hour: Hour, reason: Reason) {
  if db.floor.get(hour)?.team_id is some(team_id) {
    db.practice_notes.put((team_id, hour), :canceled(reason))
  }

  db.floor.remove(hour)
}

// Undoes a pattern that was posted by mistake, and returns how many hours it took down.
export mutation clear_open(
  _: Staff,
  edit db: State,
  edit tx: Tx,
  first_day: Date,
  last_day: Date,
) -> Int {
  check_in_order(first_day, last_day)
  size_before = db.floor.size()
  for hour in db.floor.all().from(first_hour(first_day)).through(last_hour(last_day)).keys() {
    invariant every changed: Hour {
      identical(db.floor.row(changed), (old db).floor.row(changed))
        or (not db.is_posted(changed)
          and (old db).floor.row(changed) == Posting {}
          and not has_started(changed, tx.now))
    }

    if db.floor.get(hour) == Posting { team_id: none } and not has_started(hour, tx.now) {
      db.floor.remove(hour)
    }
  }

  size_before - db.floor.size()
}

fn Pattern.hours(self) -> List<Hour> {
  starts = @starts()
  @dates().flat_map(date => starts.map(start => Hour { date, start }))
}

fn Pattern.dates(self) -> List<Date> {
  check_in_order(@first_day, @last_day)
  if time.days_between(@first_day, @last_day) > 366 {
    fail calls.invalid("Post up to a year at a time.", field: "last_day")
  }

  dates = @first_day.through(@last_day).filter(date => @weekdays.has(weekday_of(date)))
  if dates.is_empty() {
    fail calls.invalid("Tick a day that falls between those dates.", field: "weekdays")
  }

  dates
}

fn Pattern.starts(self) -> List<Start> {
  var starts = List<Start>()
  for index in 0..@hours_a_day {
    start = Start.of(@first_start + index * (hour_length + @changeover))
      else fail calls.invalid("The last hour would run past midnight.", field: "hours_a_day")
    starts.push(start)
  }

  starts
}

fn check_in_order(first_day: Date, last_day: Date) {
  if last_day < first_day {
    fail calls.invalid("The last day can't come before the first.", field: "last_day")
  }
}
