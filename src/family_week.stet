// A household's week, as trips to the arena.
import time { Date }
import server/backend { Now, User }
import ../share/hours { Hour, Week }
import ../share/trips { Trip, trips_for }
import ./arena_clock { has_started, today }
import ./changes { Change }
import ./children { ListedChild }
import ./state { State }
import ./teams { TeamTag }

// `players` names the household's children who are on that team.
pub data Practice { hour: Hour, team: TeamTag, players: List<Text> }
pub data Outing { trip: Trip, practices: List<Practice> }

pub data FamilyWeek {
  week: Week,
  children: List<ListedChild>,
  outings: List<Outing>,
  changes: List<Change>,
}

// This is none for someone who has no household.
export query mine(user: User, now: Now, db: State, date: Date?) -> FamilyWeek? {
  if not db.adults.has(user.id) { return none }
  week = Week(date, today(now))
  own_children = children.of_user(db, user)
  practices = practices_of(db, own_children, week)
  outings = trips_for(practices.map(it => it.hour))
    .map(trip => Outing { trip, practices: practices.filter(it => trip.covers(it.hour)) })
  team_ids = own_children.flat_map(child => copy child.details.team_ids)
  FamilyWeek { week, children: own_children, outings, changes: changes.in_week(db, week, team_ids) }
}

fn practices_of(db: State, own_children: [ListedChild], week: Week) -> List<Practice> {
  var practices = List<Practice>()
  for (hour, posting) in db.postings_in(week) {
    team_id = posting.team_id else continue
    players = own_children
      .filter(child => child.details.team_ids.has(team_id))
      .map(child => Text(child.details.name))
    if not players.is_empty() {
      practices.push(Practice { hour, team: teams.tag_of(db, team_id), players })
    }
  }

  practices
}
