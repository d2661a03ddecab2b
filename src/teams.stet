// The league's teams. Everyone may list them, and a scheduler sets them up.
import calls
import unicode
import extra/text_order
import server/backend { Staff, Tx, User }
import ../share/league { Allowance, Color, TeamName }
import ./state { State, Team }

// How a team is shown wherever it's named.
pub data TeamTag { key id: Text, name: Text, color: Color }

pub data TeamDetails { name: TeamName, color: Color = :purple, allowance: Allowance = 2 }
pub data ListedTeam { tag: TeamTag, details: TeamDetails }

pub fn tag_of(db: State, id: Str) -> TeamTag {
  team = db.teams.get(id) else panic("a team is never removed")
  TeamTag { id, name: team.name, color: team.color }
}

fn details_of(team: Team) -> TeamDetails {
  TeamDetails { name: team.name, color: team.color, allowance: team.allowance }
}

export query list(_: User, db: State) -> List<ListedTeam> {
  var listed = db.teams.all()
    .map(row => ListedTeam { tag: tag_of(db, row.key()), details: details_of(row.value()) })
  text_order.sort_by(edit listed, team => team.tag.name)
  listed
}

export mutation add(_: Staff, edit db: State, edit tx: Tx, details: TeamDetails) -> Text {
  id = tx.new_id()
  db.teams.insert(id, checked_team(db, id, details))
  id
}

fn checked_team(db: State, id: Str, details: TeamDetails) -> Team {
  TeamDetails { name, color, allowance } = details
  for row in db.teams.all() {
    if row.key() != id and unicode.name_key(row.value().name) == unicode.name_key(name) {
      fail calls.invalid("Another team has that name.", field: "name")
    }
  }

  Team { name, color, allowance }
}
