// How a coach takes an hour, gives it back, or trades it for another.
import calls
import time { Date }
import server/backend { Tx, User }
import server/store
import ../share/hours { Hour, share_a_week }
import ./access
import ./arena_clock { has_started }
import ./floor
import ./state { Posting, SavedOutcome, State, Team }
import ./teams

// allow(mass-assignment): an Hour only says which row is meant.
export mutation reserve(user: User, edit db: State, edit tx: Tx, team_id: Text, hour: Hour) {
  // State's rules would all hold if every call were refused, so this says exactly when one works.
  claim succeeds
    == ((old db).teams.row(team_id) is some(saved)
      and saved.coach_ids.has(user.id)
      and saved.is_playing
      and (old db).floor.row(hour) == Posting { team_id: none }
      and not has_started(hour, tx.now)
      and (old db).hours_held(team_id, hour.date) < saved.allowance)
  claim if succeeds {
    db.floor.row(hour)?.team_id == team_id and db.floor.differs_only_at(old db.floor, hour)
  }

  team = access.coached_team(db, user, team_id)
  check_open(db, hour, tx.now)
  access.check_may_take_hours(db, user, team_id)
  check_allowance(team, db.hours_held(team_id, hour.date))
  hand_over(edit db, edit tx, team_id, hour)
}

// allow(mass-assignment): an Hour only says which row is meant.
export mutation release(user: User, edit db: State, edit tx: Tx, team_id: Text, hour: Hour) {
  // A coach can give back any of their team's hours until it starts.
  claim succeeds
    == ((old db).is_coach(user.id, team_id)
      and (old db).holds(team_id, hour)
      and not has_started(hour, tx.now))

  // It's then open, its families have a note, and no other hour changes.
  claim if succeeds {
    db.floor.row(hour) == Posting { team_id: none }
      and db.practice_notes.row((team_id, hour)) == some(:released)
      and db.floor.differs_only_at(old db.floor, hour)
  }

  _ = access.coached_team(db, user, team_id)
  check_held(db, team_id, hour, tx.now)
  db.floor.put(hour, Posting {})
  db.practice_notes.put((team_id, hour), :released)
}

// This is one change, so a team that's too late for the new hour still has its old one.
// allow(mass-assignment): an Hour only says which row is meant.
export mutation move(user: User, edit db: State, edit tx: Tx, team_id: Text, from: Hour, to: Hour) {
  // A coach can trade an hour for any open one in its week, whatever the team's allowance is.
  claim succeeds
    == ((old db).is_coach(user.id, team_id)
      and (old db).teams.row(team_id)?.is_playing == true
      and (old db).holds(team_id, from)
      and (old db).floor.row(to) == Posting { team_id: none }
      and not has_started(from, tx.now)
      and not has_started(to, tx.now)
      and share_a_week(from.date, to.date))

  // The team then has the new hour, the old one is open, and its families are told where to go.
  claim if succeeds {
    db.holds(team_id, to)
      and db.floor.row(from) == Posting { team_id: none }
      and db.practice_notes.row((team_id, from)) == some(:moved(to))
  }

  claim every other: Hour {
    other == from or other == to or db.floor.row(other) == (old db).floor.row(other)
  }

  // The team has as many hours in each week as it had.
  claim every date: Date {
    db.indexed_hours(team_id, date) == (old db).indexed_hours(team_id, date)
  }

  // The only other notes to change are the team's that led to the old hour.
  claim every key: (Text, Hour) {
    db.practice_notes.row(key) == (old db).practice_notes.row(key)
      or (key.0 == team_id and (key.1 == from or key.1 == to))
      or (key.0 == team_id
        and (old db).practice_notes.row(key) == some(:moved(from))
        and db.practice_notes.row(key) == some(:moved(to)))
  }

  _ = access.coached_team(db, user, team_id)
  check_held(db, team_id, from, tx.now)
  check_open(db, to, tx.now)
  access.check_may_take_hours(db, user, team_id)
  check_same_week(from, to)
  db.floor.put(from, Posting {})
  leave_directions(edit db.practice_notes, team_id, from, to)
  hand_over(edit db, edit tx, team_id, to)
}

// The practice may have moved before, and the notes at those hours have to follow it too.
fn leave_directions(
  edit notes: store.Table<(Text, Hour), SavedOutcome>,
  team_id: Text,
  from: Hour,
  to: Hour,
) {
  for key in notes.all().under(team_id).keys() {
    invariant every other: (Text, Hour) {
      identical(notes.row(other), (old notes).row(other))
        or (other.0 == team_id
          and (old notes).row(other) == some(:moved(from))
          and notes.row(other) == some(:moved(to)))
    }

    if notes.get(key) == some(:moved(from)) { notes.put(key, :moved(to)) }
  }

  notes.put((team_id, from), :moved(to))
}

fn hand_over(edit db: State, edit tx: Tx, team_id: Text, hour: Hour) {
  db.floor.put(hour, Posting { team_id, reservation_id: tx.new_id() })
  db.practice_notes.remove((team_id, hour))
}

fn check_open(db: State, hour: Hour, now: Moment) {
  if floor.upcoming_posting(db, hour, now).team_id is some(holder_id) {
    fail calls.invalid("That hour has gone to {teams.tag_of(db, holder_id).name}.")
  }
}

fn check_held(db: State, team_id: Str, hour: Hour, now: Moment) {
  if floor.upcoming_posting(db, hour, now).team_id != team_id {
    fail calls.invalid("Your team no longer has that hour.")
  }
}

pub fn check_same_week(from: Hour, to: Hour) {
  if from.date.monday() != to.date.monday() {
    fail calls.invalid("A practice can only be moved within its week.")
  }
}

fn check_allowance(team: Team, held: Int) {
  if held >= team.allowance {
    allowance = team.allowance.with_noun("hour", "hours")
    fail calls.invalid("Your team has used its allowance of {allowance} for that week.")
  }
}
