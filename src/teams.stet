// The league's teams. Everyone may list them, and a scheduler sets them up.
import calls { Edit }
import unicode
import extra/text_order
import server/backend { Staff, Tx, User }
import ../share/league { Allowance, Color, TeamName, TeamTag }
import ../share/list_edit { ListEdit }
import ./access
import ./account
import ./state { State, Team }

// The settings that two schedulers can clash over. The coaches aren't among them.
pub data TeamDetails {
  name: TeamName,
  color: Color = :purple,
  allowance: Allowance = 2,
  is_playing: Bool = true,
}

pub data ListedTeam {
  tag: TeamTag,
  details: TeamDetails,
  coach_ids: List<Text>,
  coaches: List<Text>,
}

pub fn tag_of(db: State, id: Str) -> TeamTag {
  team = db.teams.get(id) else panic("a team is never removed")
  TeamTag { id, name: team.name, color: team.color }
}

// The teams that the user coaches this season.
pub fn coached_by(db: State, user: User) -> List<TeamTag> {
  var coached = List<TeamTag>()
  for id in db.teams.all().keys() {
    if access.coaches_this_season(db, user, id) { coached.push(tag_of(db, id)) }
  }

  text_order.sort_by(edit coached, team => team.name)
  coached
}

fn details_of(team: Team) -> TeamDetails {
  Team { name, color, allowance, coach_ids: _, is_playing } = team
  TeamDetails { name, color, allowance, is_playing }
}

export query list(_: User, db: State) -> List<ListedTeam> {
  var listed = List<ListedTeam>()
  for id, team in db.teams.all().to_map() {
    coaches = team.coach_ids.map(coach_id => account.name_of(db, coach_id))
    listed.push(ListedTeam {
      tag: tag_of(db, id),
      details: details_of(team),
      coach_ids: team.coach_ids,
      coaches,
    })
  }

  text_order.sort_by(edit listed, team => team.tag.name)
  listed
}

export mutation add(
  _: Staff,
  edit db: State,
  edit tx: Tx,
  coach_ids: List<Text>,
  details: TeamDetails,
) -> Text {
  id = tx.new_id()
  db.teams.insert(id, checked_team(db, id, coach_ids, details))
  id
}

export mutation update(
  _: Staff,
  edit db: State,
  edit tx: Tx,
  id: Text,
  coaches: ListEdit,
  change: Edit<TeamDetails>,
) -> TeamDetails {
  // It adds and removes just the coaches that it's asked to.
  claim if succeeds {
    every user_id: Text {
      db.is_coach(user_id, id)
        == (((old db).is_coach(user_id, id) or coaches.added.has(user_id))
          and not coaches.removed.has(user_id))
    }
  }

  // Whatever happens, nobody else comes to coach any team, and so to see its children.
  claim every user_id: Text {
    every team_id: Text {
      if db.is_coach(user_id, team_id) and not (old db).is_coach(user_id, team_id) {
        team_id == id and coaches.added.has(user_id)
      }
    }
  }

  saved = db.teams.get(id) else fail calls.not_found("There's no such team.")
  team = checked_team(db, id, coaches.over(saved.coach_ids), change.over(details_of(saved)))
  if not team.is_playing and db.has_hours_ahead(id, tx.now) {
    fail calls.invalid(
      "This team still has practices coming up. They have to be released or taken down first."
    )
  }

  db.teams.put(id, team)
  details_of(team)
}

// For someone whose account is being removed.
pub fn remove_coach(edit db: State, user_id: Str) {
  for id in db.teams.all().keys() {
    _ = db.teams.update(id, team => team.coach_ids.retain(coach_id => coach_id != user_id))
  }
}

fn checked_team(db: State, id: Str, coach_ids: List<Text>, details: TeamDetails) -> Team {
  TeamDetails { name, color, allowance, is_playing } = details
  for row in db.teams.all() {
    if row.key() != id and unicode.name_key(row.value().name) == unicode.name_key(name) {
      fail calls.invalid("Another team has that name.", field: "name")
    }
  }

  if not coach_ids.all(coach_id => db.names.has(coach_id)) {
    fail calls.invalid("One of those coaches no longer has an account.")
  }

  if Set.of(coach_ids).size < coach_ids.size { fail calls.invalid("List each coach only once.") }
  Team { name, color, allowance, coach_ids, is_playing }
}
