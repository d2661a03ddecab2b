// A household's week, as trips to the arena.
import time { Date }
import server/backend { Now, User }
import ../share/floor_week { PracticeNote }
import ../share/hours { Hour, Week }
import ../share/league { TeamTag }
import ../share/trips { Trip, trips_for }
import ./children { ListedChild }
import ./floor
import ./practice_notes
import ./removals { RemovalNote }
import ./state { State }
import ./teams

// `players` names the household's children who are on that team.
pub data Practice { hour: Hour, team: TeamTag, players: List<Text> }
pub data Outing { trip: Trip, practices: List<Practice> }

pub data FamilyWeek {
  week: Week,
  children: List<ListedChild>,
  outings: List<Outing>,
  changes: List<PracticeNote>,
  removals: List<RemovalNote>,
}

// This is none for someone who has no household.
export query mine(user: User, now: Now, db: State, date: Date?) -> FamilyWeek? {
  // A household sees the trips for the same practices that its coaches' figures start from.
  claim if succeeds { (result is none) == (db.adults.row(user.id) is none) }
  claim if succeeds and result is some(shown) and db.adults.row(user.id) is some(id) {
    shown.outings.map(it => it.trip)
      == trips_for(floor.practices_of(db, id, floor.week_of(db, date, now)))
  }

  // Whichever week it is, it has every note about the household's children, and no other's.
  claim if succeeds and result is some(shown) {
    removals.are_the_notes_for(db, user, shown.removals)
  }

  household_id = try db.adults.get(user.id)
  schedule = floor.week_of(db, date, now)
  own_children = children.of_user(db, user)
  own_hours = floor.practices_of(db, household_id, schedule)
  practices = own_hours.map(hour => practice_at(db, own_children, hour))
  outings = trips_for(own_hours)
    .map(trip => Outing { trip, practices: practices.filter(it => trip.covers(it.hour)) })
  team_ids = own_children.flat_map(child => copy child.details.team_ids)
  week = schedule.week
  FamilyWeek {
    week,
    children: own_children,
    outings,
    changes: practice_notes.in_week(db, week, team_ids),
    removals: removals.of_user(db, user),
  }
}

fn practice_at(db: State, own_children: [ListedChild], hour: Hour) -> Practice {
  team_id = db.floor.get(hour)?.team_id else panic("a practice's hour has a team")
  players = own_children
    .filter(child => child.details.team_ids.has(team_id))
    .map(child => Text(child.details.name))
  Practice { hour, team: teams.tag_of(db, team_id), players }
}
