// What a coach needs to plan their team's week.
import time { Date }
import extra/text_order
import server/backend { Now, User }
import ../share/floor_week { FloorWeek }
import ../share/team_plan { Family, Plan, Player, Reservation }
import ./access
import ./floor
import ./practice_notes
import ./state { State }
import ./teams

export query plan(user: User, now: Now, db: State, team_id: Text, date: Date?) -> Plan {
  // A team's families are shown to its coaches while it's playing, and to nobody else.
  claim succeeds
    == (db.teams.row(team_id) is some(saved) and saved.is_playing and saved.coach_ids.has(user.id))

  // The figures are worked out from each of the team's families once, with all of its practices.
  claim if succeeds {
    every id: Text {
      result.families.count(it => it.id == id) == Int(db.has_child_on(id, team_id))
    }
  }

  claim if succeeds {
    result.schedule == floor.week_of(db, date, now) and every it in result.families {
      it.practices == floor.practices_of(db, it.id, result.schedule)
    }
  }

  team = access.playing_team(db, user, team_id)
  schedule = floor.week_of(db, date, now)
  on_team = db.children.all_with_key(it => it.team, team_id).values()
  household_ids = Set.of(on_team.map(child => child.household_id))
  prove every id: Text { household_ids.has(id) == db.has_child_on(id, team_id) }
  var families = List<Family>()
  for id in household_ids {
    invariant every other: Text {
      families.count(it => it.id == other) == Int(household_ids.has(other) and not _rest.has(other))
    }

    invariant every it in families { it.practices == floor.practices_of(db, it.id, schedule) }

    families.push(family(db, user, id, team_id, schedule))
  }

  text_order.sort_by(edit families, it => it.name)

  reservations = db.floor
    .all_with_key(it => it.team_week, (team_id, schedule.week.monday))
    .to_list()
    .map(((hour, posting)) => Reservation { hour, id: posting.reservation_id })
  canceled =
    practice_notes.in_week(db, schedule.week, [team_id]).filter(it => it.outcome is :canceled(_))
  Plan {
    team: teams.tag_of(db, team_id),
    allowance: team.allowance,
    schedule,
    reservations,
    families,
    canceled,
  }
}

// Anyone can list a child on any team, so its coach can take them off. The household gets a
// removal note, and nothing stops it from listing them again.
export mutation remove_player(user: User, edit db: State, team_id: Text, child_id: Text) {
  // State's rules can't tell this from unticking a team, if the coach is in the child's household.
  claim if succeeds {
    db.children.row(child_id) is some(saved)
      and not saved.team_ids.has(team_id)
      and saved.removed_from.has(team_id)
  }

  child = access.player(db, user, team_id, child_id)
  db.children.put(child_id, child.taken_off(team_id))
}

fn family(db: State, user: User, id: Str, team_id: Str, schedule: FloorWeek) -> Family {
  proved require floor.is_true_to(db, schedule)
  claim result.id == id and result.practices == floor.practices_of(db, id, schedule)

  household = db.households.get(id) else panic("a household's children are removed with it")
  var players = List<Player>()
  for child_id, child in db.children.all_with_key(it => it.household, id).to_map() {
    if child.team_ids.has(team_id) and access.child_name(db, user, child) is some(name) {
      players.push(Player { id: child_id, name })
    }
  }

  practices = floor.practices_of(db, id, schedule)
  Family { id, name: household.name, players, practices }
}
