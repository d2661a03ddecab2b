// The league's teams. Everyone may list them, and a scheduler sets them up.
import calls { Edit }
import unicode
import extra/text_order
import server/backend { Staff, Tx, User }
import ../share/league { Allowance, Color, TeamName }
import ./access
import ./account
import ./state { State, Team }

// How a team is shown wherever it's named.
pub data TeamTag { key id: Text, name: Text, color: Color }

pub data TeamDetails {
  name: TeamName,
  color: Color = :purple,
  allowance: Allowance = 2,
  coach_ids: List<Text> = [],
  is_playing: Bool = true,
}

pub data ListedTeam { tag: TeamTag, details: TeamDetails, coaches: List<Text> }

pub fn tag_of(db: State, id: Str) -> TeamTag {
  team = db.teams.get(id) else panic("a team is never removed")
  TeamTag { id, name: team.name, color: team.color }
}

// The teams that the user coaches this season.
pub fn coached_by(db: State, user: User) -> List<TeamTag> {
  var coached = List<TeamTag>()
  for id in db.teams.all().keys() {
    if access.coaches_this_season(db, user, id) { coached.push(tag_of(db, id)) }
  }

  text_order.sort_by(edit coached, team => team.name)
  coached
}

fn details_of(team: Team) -> TeamDetails {
  Team { name, color, allowance, coach_ids, is_playing } = team
  TeamDetails { name, color, allowance, coach_ids, is_playing }
}

export query list(_: User, db: State) -> List<ListedTeam> {
  var listed = List<ListedTeam>()
  for id, team in db.teams.all().to_map() {
    coaches = team.coach_ids.map(coach_id => account.name_of(db, coach_id))
    listed.push(ListedTeam { tag: tag_of(db, id), details: details_of(team), coaches })
  }

  text_order.sort_by(edit listed, team => team.tag.name)
  listed
}

export mutation add(_: Staff, edit db: State, edit tx: Tx, details: TeamDetails) -> Text {
  id = tx.new_id()
  db.teams.insert(id, checked_team(db, id, details))
  id
}

export mutation update(
  _: Staff,
  edit db: State,
  edit tx: Tx,
  id: Text,
  change: Edit<TeamDetails>,
) -> TeamDetails {
  saved = db.teams.get(id) else fail calls.not_found("There's no such team.")
  team = checked_team(db, id, change.over(details_of(saved)))
  if not team.is_playing and db.has_hours_ahead(id, tx.now) {
    fail calls.invalid(
      "This team still has practices coming up. They have to be released or taken down first."
    )
  }

  db.teams.put(id, team)
  details_of(team)
}

// For someone whose account is being removed.
pub fn remove_coach(edit db: State, user_id: Str) {
  for id in db.teams.all().keys() {
    _ = db.teams.update(id, team => team.coach_ids.retain(coach_id => coach_id != user_id))
  }
}

fn checked_team(db: State, id: Str, details: TeamDetails) -> Team {
  TeamDetails { name, color, allowance, coach_ids, is_playing } = details
  for row in db.teams.all() {
    if row.key() != id and unicode.name_key(row.value().name) == unicode.name_key(name) {
      fail calls.invalid("Another team has that name.", field: "name")
    }
  }

  if not coach_ids.all(coach_id => db.names.has(coach_id)) {
    fail calls.invalid("One of those coaches no longer has an account.")
  }

  if Set.of(coach_ids).size < coach_ids.size { fail calls.invalid("List each coach only once.") }
  Team { name, color, allowance, coach_ids, is_playing }
}
