// A household's children, and which teams they're on.
import calls { Edit, Seen }
import server/backend { Tx, User }
import server/private_rows { Private }
import ../share/league { ChildName, TeamTag }
import ../share/list_edit { ListEdit }
import ./access
import ./state { Child, State }
import ./teams

const max_children = 20

pub data ChildDetails { name: ChildName, team_ids: List<Text> = [] }
pub data ListedChild { key id: Text, details: ChildDetails, teams: List<TeamTag> }

// The children in the user's household, in the order that they were added.
pub fn of_user(db: State, user: User) -> List<ListedChild> {
  (household_id, _) = access.household(db, user)
  db.children.all_with_key(it => it.household, household_id).keys().map(id => listed(db, user, id))
}

fn listed(db: State, user: User, id: Str) -> ListedChild {
  child = access.own_child(db, user, id)
  name = access.child_name(db, user, child) else panic("a household sees its own children")
  ListedChild {
    id,
    details: ChildDetails { name, team_ids: child.team_ids },
    teams: child.team_ids.map(team_id => teams.tag_of(db, team_id)),
  }
}

export mutation add(user: User, edit db: State, edit tx: Tx, details: ChildDetails) {
  (household_id, _) = access.household(db, user)
  if db.children.count_by(it => it.household, household_id) >= max_children {
    fail calls.invalid("A household can list up to {max_children} children.")
  }

  db.children.insert(tx.new_id(), checked_child(db, household_id, details, noted: []))
}

export mutation update(
  user: User,
  edit db: State,
  id: Text,
  team_ids: ListEdit,
  name: Edit<ChildName>,
) -> ChildName {
  // The child joins and leaves just the teams that were ticked and unticked.
  claim if succeeds {
    db.children.row(id)?.team_ids
      == (old db).children.row(id).map(was => team_ids.over(was.team_ids))
  }

  saved = access.own_child(db, user, id)
  details = ChildDetails {
    name: name.over(listed(db, user, id).details.name),
    team_ids: team_ids.over(saved.team_ids),
  }

  db.children.put(id, checked_child(db, saved.household_id, details, noted: saved.removed_from))
  details.name
}

export mutation remove(user: User, edit db: State, seen: Seen<ListedChild>) {
  seen.check_unchanged(listed(db, user, seen.value.id))
  db.children.remove(seen.value.id)
}

// `noted` has the teams that the child had a note for. A note goes once they're on its team again.
fn checked_child(db: State, household_id: Str, details: ChildDetails, noted: [Text]) -> Child {
  ChildDetails { name, team_ids } = details
  if not team_ids.all(id => db.teams.has(id)) or Set.of(team_ids).size < team_ids.size {
    fail calls.invalid("Choose from the league's teams, each only once.")
  }

  removed_from = noted.filter(id => not team_ids.has(id))
  Child { household_id, name: Private(household_id, name), team_ids, removed_from }
}
