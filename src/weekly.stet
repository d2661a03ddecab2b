// How a coach reserves, moves or releases a practice every week, in one go.
import calls { Seen }
import server/backend { Now, Tx, User }
import ../share/deeds { Deed, WeekCount, most_weeks }
import ../share/impact { Choice, Impact, rate }
import ./access
import ./arena_clock { has_started }
import ./coaching
import ./reservations
import ./state { State, Team }
import ./teams

// Why a week is skipped.
pub type Obstacle =
  | no_practice
  | not_posted
  | already_started
  | already_yours
  | taken_by(team: Text)
  | allowance_used

// `is_second` says that the team would have another practice on the same day.
pub data Figures { impact: Impact, is_second: Bool }

// There are figures for each reservation or move that has no obstacle.
pub data ListedWeek { deed: Deed, obstacle: Obstacle?, figures: Figures? }

// `usual_count` is enough weeks to reach the last in which the hour is posted.
pub data Season { weeks: List<ListedWeek>, usual_count: WeekCount }

// Each week that a coach could choose, starting with that of `first`.
// allow(mass-assignment): an Hour only says which row is meant.
export query list(user: User, now: Now, db: State, team_id: Text, first: Deed) -> Season {
  team = access.playing_team(db, user, team_id)
  check_in_one_week(first)
  all_weeks = first.weekly(most_weeks)
  last_posted = all_weeks.find_last_where(deed => db.floor.has(deed.hour())) else 0
  weeks = all_weeks.map(deed => {
    obstacle = obstacle_to(db, team_id, team, deed, now)
    figures = if obstacle is none { figures_for(user, now, db, team_id, deed) } else { none }
    ListedWeek { deed, obstacle, figures }
  })

  Season { weeks, usual_count: max(2, last_posted + 1) }
}

// Does the ticked weeks, each just as the coach would alone, and returns how many there were.
// allow(mass-assignment): an Hour only says which row is meant.
export mutation confirm(
  user: User,
  edit db: State,
  edit tx: Tx,
  team_id: Text,
  first: Deed,
  weeks: WeekCount,
  ticked: Seen<List<Deed>>,
) -> Int {
  team = access.playing_team(db, user, team_id)
  check_in_one_week(first)
  if ticked.value.is_empty() { fail calls.invalid("Tick at least one week.") }
  possible = first.weekly(weeks)
    .filter(deed => ticked.value.has(deed) and obstacle_to(db, team_id, team, deed, tx.now) is none)
  ticked.check_unchanged(possible, message: deeds.schedule_changed)
  for deed in possible {
    match deed {
      :reserve(hour) => reservations.reserve(user, edit db, edit tx, team_id, hour)
      :move(from, to) => reservations.move(user, edit db, edit tx, team_id, from, to)
      :release(hour) => reservations.release(user, edit db, edit tx, team_id, hour)
    }
  }

  possible.size
}

// These come from the plan that the week's own page is sent.
fn figures_for(user: User, now: Now, db: State, team_id: Text, deed: Deed) -> Figures? {
  hour = try deed.taken()
  plan = coaching.plan(user, now, db, team_id, hour.date)
  rated = rate(
    [Choice { hour, instead_of: deed.given_up() }],
    plan.schedule.hours.filter(it => it.team?.id == team_id).map(it => it.hour),
    plan.families.map(family => family.practices),
  )[0]
  Figures { impact: rated.impact, is_second: rated.is_second }
}

fn check_in_one_week(deed: Deed) {
  if deed is :move(from, to) { reservations.check_same_week(from, to) }
}

// The first reason why the team's coach couldn't do this, if there is one.
fn obstacle_to(db: State, team_id: Str, team: Team, deed: Deed, now: Moment) -> Obstacle? {
  given_up = deed.given_up()
  if given_up is some(held) and db.floor.get(held)?.team_id != team_id { return :no_practice }
  hour = deed.hour()
  posting = db.floor.get(hour) else return :not_posted
  if has_started(hour, now) or (given_up is some(held) and has_started(held, now)) {
    return :already_started
  }

  if deed is :release(_) { return none }
  if posting.team_id == team_id { return :already_yours }
  if posting.team_id is some(holder_id) { return :taken_by(teams.tag_of(db, holder_id).name) }
  if deed is :reserve(_) and db.hours_held(team_id, hour.date) >= team.allowance {
    return :allowance_used
  }

  none
}
