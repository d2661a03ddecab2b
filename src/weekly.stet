// How a coach reserves, moves or releases a practice every week, in one go.
import calls { Seen }
import time { Date }
import server/backend { Now, Tx, User }
import ../share/deeds { Deed, WeekCount, are_in_separate_weeks, most_weeks }
import ../share/hours { Hour, share_a_week }
import ../share/impact { Choice, Impact }
import ../share/refusals { schedule_changed }
import ./access
import ./arena_clock { has_started }
import ./coaching
import ./reservations
import ./state { Posting, SavedOutcome, State, Team }
import ./teams

// Why a week is skipped.
pub type Obstacle =
  | no_practice
  | not_posted
  | already_started
  | already_yours
  | taken_by(team: Text)
  | allowance_used

// `is_second` says that the team would have another practice on the same day.
pub data Figures { impact: Impact, is_second: Bool }

// There are figures for each reservation or move that has no obstacle.
pub data ListedWeek { deed: Deed, obstacle: Obstacle?, figures: Figures? }

// `usual_count` is enough weeks to reach the last in which the hour is posted.
pub data Season { weeks: List<ListedWeek>, usual_count: WeekCount }

// Each week that a coach could choose, starting with that of `first`.
// allow(mass-assignment): an Hour only says which row is meant.
export query list(user: User, now: Now, db: State, team_id: Text, first: Deed) -> Season {
  // Only a playing team's own coaches get a list.
  claim succeeds == (is_playing_coach(db, user.id, team_id) and first.stays_in_its_week())

  // A week is skipped exactly if the coach couldn't do it alone.
  claim if succeeds {
    result.weeks.map(it => it.deed) == first.weekly(most_weeks)
      and every it in result.weeks { (it.obstacle is none) == allows(db, team_id, it.deed, now) }
  }

  team = access.playing_team(db, user, team_id)
  check_in_one_week(first)
  all_weeks = first.weekly(most_weeks)
  last_posted = all_weeks.find_last_where(deed => db.floor.has(deed.hour())) else 0
  weeks = all_weeks.map(deed => listed_week(user, now, db, team_id, team, deed))
  Season { weeks, usual_count: max(2, last_posted + 1) }
}

// Does the ticked weeks, each just as the coach would alone, and returns how many there were.
// allow(mass-assignment): an Hour only says which row is meant.
export mutation confirm(
  user: User,
  edit db: State,
  edit tx: Tx,
  team_id: Text,
  first: Deed,
  weeks: WeekCount,
  ticked: Seen<List<Deed>>,
) -> Int {
  spec chosen = ticked.value
  spec is_allowed = is_playing_coach(old db, user.id, team_id)
    and first.stays_in_its_week()
    and every deed in chosen { allows(old db, team_id, deed, (old tx).now) }

  // It does only listed weeks, and only those that the coach could have done one hour at a time.
  claim if succeeds {
    is_allowed and are_in_separate_weeks(chosen) and every deed in chosen {
      any ahead in 0..weeks { deed.repeats(first, ahead) }
    }
  }

  // It works for any of those that are ticked, whatever has happened to the figures or other weeks.
  claim if is_allowed
      and chosen.size > 0
      and chosen == first.weekly(weeks).filter(deed => chosen.has(deed)) {
    succeeds
  }

  // Every ticked week is then done, and nothing else. Otherwise nothing changes at all.
  claim if succeeds {
    result == chosen.size and has_done_just(db, old db, team_id, chosen)
  }

  claim if fails { identical(db, old db) }

  // This follows from the claims above, and promises nothing more. The proof of the rule "no
  // practice note says that a practice is off when it's on", in rules.stet, needs it in this form.
  claim every key: (Text, Hour) {
    (db.practice_notes.row(key) is none) == ((old db).practice_notes.row(key) is none)
      or (key.0 == team_id and db.holds(team_id, key.1) == (db.practice_notes.row(key) is none))
  }

  team = access.playing_team(db, user, team_id)
  check_in_one_week(first)
  if ticked.value.is_empty() { fail calls.invalid("Tick at least one week.") }
  possible = still_possible(db, team_id, team, first.weekly(weeks), ticked.value, tx.now)
  ticked.check_unchanged(possible, message: schedule_changed)
  do_each(user, edit db, edit tx, team_id, possible)
  possible.size
}

fn still_possible(
  db: State,
  team_id: Text,
  team: Team,
  listed: [Deed],
  ticked: [Deed],
  now: Moment,
) -> List<Deed> {
  proved require db.teams.row(team_id) == team and are_in_separate_weeks(listed)
  proved require every deed in listed { deed.stays_in_its_week() }
  claim are_in_separate_weeks(result)
  claim every deed in result { listed.has(deed) and allows(db, team_id, deed, now) }
  claim if every deed in ticked { allows(db, team_id, deed, now) } {
    result == listed.filter(deed => ticked.has(deed))
  }

  listed.filter(deed => ticked.has(deed) and obstacle_to(db, team_id, team, deed, now) is none)
}

fn do_each(user: User, edit db: State, edit tx: Tx, team_id: Text, chosen: [Deed]) {
  proved require is_playing_coach(db, user.id, team_id) and are_in_separate_weeks(chosen)
  proved require every deed in chosen { allows(db, team_id, deed, tx.now) }
  claim succeeds and has_done_just(db, old db, team_id, chosen)

  for done, deed in chosen {
    invariant has_done_just(db, old db, team_id, chosen[..done])
    invariant every i in done..chosen.size { allows(db, team_id, chosen[i], tx.now) }

    do_alone(user, edit db, edit tx, team_id, deed)
  }
}

fn do_alone(user: User, edit db: State, edit tx: Tx, team_id: Text, deed: Deed) {
  proved require is_playing_coach(db, user.id, team_id)
  claim succeeds == allows(old db, team_id, deed, tx.now)
  claim if succeeds { has_done_just(db, old db, team_id, [deed]) }
  claim if succeeds {
    every date: Date {
      share_a_week(date, deed.hour().date)
        or db.indexed_hours(team_id, date) == (old db).indexed_hours(team_id, date)
    }
  }

  match deed {
    :reserve(hour) => reservations.reserve(user, edit db, edit tx, team_id, hour)
    :move(from, to) => reservations.move(user, edit db, edit tx, team_id, from, to)
    :release(hour) => reservations.release(user, edit db, edit tx, team_id, hour)
  }
}

fn listed_week(
  user: User,
  now: Now,
  db: State,
  team_id: Text,
  team: Team,
  deed: Deed,
) -> ListedWeek {
  proved require db.teams.row(team_id) == team and deed.stays_in_its_week()
  claim if is_playing_coach(db, user.id, team_id) { succeeds }
  claim if succeeds {
    result.deed == deed and (result.obstacle is none) == allows(db, team_id, deed, now)
  }

  obstacle = obstacle_to(db, team_id, team, deed, now)
  figures = if obstacle is none { figures_for(user, now, db, team_id, deed) } else { none }
  ListedWeek { deed, obstacle, figures }
}

// These come from the plan that the week's own page is sent.
fn figures_for(user: User, now: Now, db: State, team_id: Text, deed: Deed) -> Figures? {
  claim succeeds == (deed is :release(_) or is_playing_coach(db, user.id, team_id))

  hour = try deed.taken()
  plan = coaching.plan(user, now, db, team_id, hour.date)
  rated = plan.rate([Choice { hour, instead_of: deed.given_up() }])[0]
  Figures { impact: rated.impact, is_second: rated.is_second }
}

fn check_in_one_week(deed: Deed) {
  claim succeeds == deed.stays_in_its_week()

  if deed is :move(from, to) { reservations.check_same_week(from, to) }
}

// The first reason why the team's coach couldn't do this, if there is one.
fn obstacle_to(db: State, team_id: Str, team: Team, deed: Deed, now: Moment) -> Obstacle? {
  proved require db.teams.row(team_id) == team and deed.stays_in_its_week()
  claim (result is none) == allows(db, team_id, deed, now)

  given_up = deed.given_up()
  if given_up is some(from) and db.floor.get(from)?.team_id != team_id { return :no_practice }
  hour = deed.hour()
  posting = db.floor.get(hour) else return :not_posted
  if has_started(hour, now) or (given_up is some(from) and has_started(from, now)) {
    return :already_started
  }

  if deed is :release(_) { return none }
  if posting.team_id == team_id { return :already_yours }
  if posting.team_id is some(holder_id) { return :taken_by(teams.tag_of(db, holder_id).name) }
  if deed is :reserve(_) and db.hours_held(team_id, hour.date) >= team.allowance {
    return :allowance_used
  }

  none
}

// ## The words that the claims use

spec fn is_playing_coach(db: State, user_id: Str, team_id: Str) -> Bool {
  db.teams.row(team_id) is some(saved) and saved.is_playing and saved.coach_ids.has(user_id)
}

spec fn touches(deed: Deed, hour: Hour) -> Bool {
  match deed {
    :reserve(only) | :release(only) => hour == only
    :move(from, to) => hour == from or hour == to
  }
}

// What `reserve`, `move` and `release` each ask of a playing team's coach.
spec fn allows(db: State, team_id: Str, deed: Deed, now: Moment) -> Bool {
  match deed {
    :reserve(hour) => db.floor.row(hour) == Posting { team_id: none }
      and not has_started(hour, now)
      and db.teams.row(team_id) is some(saved)
      and db.indexed_hours(team_id, hour.date) < saved.allowance
    :move(from, to) => db.holds(team_id, from)
      and db.floor.row(to) == Posting { team_id: none }
      and not has_started(from, now)
      and not has_started(to, now)
      and share_a_week(from.date, to.date)
    :release(hour) => db.holds(team_id, hour) and not has_started(hour, now)
  }
}

spec fn has_done_just(db: State, before: State, team_id: Text, done: [Deed]) -> Bool {
  (every deed in done { shows_done(db, team_id, deed) })
    and (every hour: Hour {
      db.floor.row(hour) == before.floor.row(hour) or any deed in done { touches(deed, hour) }
    })
    // A note that led to a practice which has moved again follows it.
    and (every key: (Text, Hour) {
      db.practice_notes.row(key) == before.practice_notes.row(key)
        or (key.0 == team_id and any deed in done {
          touches(deed, key.1)
            or (deed is :move(from, _)
              and before.practice_notes.row(key) == some(:moved(from))
              and db.practice_notes.row(key) is some(:moved(_)))
        })
    })
    and before.teams.row(team_id) is some(team)
    and every date: Date {
      db.indexed_hours(team_id, date) <= max(team.allowance, before.indexed_hours(team_id, date))
    }
}

// The team has the hour that it took, and the one that it gave up is open and has a note.
spec fn shows_done(db: State, team_id: Text, deed: Deed) -> Bool {
  match deed {
    :reserve(hour) => is_taken(db, team_id, hour)
    :move(from, to) => is_taken(db, team_id, to) and is_given_up(db, team_id, from, :moved(to))
    :release(hour) => is_given_up(db, team_id, hour, :released)
  }
}

spec fn is_taken(db: State, team_id: Text, hour: Hour) -> Bool {
  db.holds(team_id, hour) and db.practice_notes.row((team_id, hour)) is none
}

spec fn is_given_up(db: State, team_id: Text, hour: Hour, outcome: SavedOutcome) -> Bool {
  db.floor.row(hour) == Posting { team_id: none }
    and db.practice_notes.row((team_id, hour)) == some(outcome)
}
