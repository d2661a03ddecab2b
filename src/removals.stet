// A removal note tells a household that a coach has taken its child off a team. Without it, that
// team's practices would just go from their week. practice_notes.stet has the other kind of note.
import server/backend { User }
import ../share/league { TeamTag }
import ./access
import ./state { Child, State }
import ./teams

pub data RemovalNote { child_id: Text, child_name: Text, team: TeamTag }

// The notes for the user's household.
pub fn of_user(db: State, user: User) -> List<RemovalNote> {
  claim if succeeds { are_the_notes_for(db, user, result) }

  (household_id, _) = access.household(db, user)
  child_ids = db.children.all_with_key(it => it.household, household_id).keys()
  var found = List<RemovalNote>()
  for done, child_id in child_ids {
    invariant every it in found { has_note(db, user, it.child_id, it.team.id) }
    invariant every id in child_ids[..done] {
      every team_id: Text {
        if has_note(db, user, id, team_id) { tells_of(found, id, team_id) }
      }
    }

    child = access.own_child(db, user, child_id)
    child_name = access.child_name(db, user, child) else panic("a household sees its own children")
    found.extend(child.removed_from.map(id => RemovalNote {
      child_id,
      child_name,
      team: teams.tag_of(db, id),
    }))
  }

  found
}

// Two adults may dismiss the same note, so it's no mistake if it has already gone.
export mutation dismiss(user: User, edit db: State, child_id: Text, team_id: Text) {
  child = access.own_child(db, user, child_id)
  removed_from = child.removed_from.filter(id => id != team_id)
  db.children.put(child_id, Child { ..child, removed_from })
}

// Whether these are all of the notes about the user's own children, and no others.
pub spec fn are_the_notes_for(db: State, user: User, shown: [RemovalNote]) -> Bool {
  (every it in shown { has_note(db, user, it.child_id, it.team.id) }) and every child_id: Text {
    every team_id: Text {
      if has_note(db, user, child_id, team_id) { tells_of(shown, child_id, team_id) }
    }
  }
}

spec fn has_note(db: State, user: User, child_id: Str, team_id: Str) -> Bool {
  db.children.row(child_id) is some(child)
    and db.adults.row(user.id) == child.household_id
    and child.removed_from.has(team_id)
}

spec fn tells_of(shown: [RemovalNote], child_id: Str, team_id: Str) -> Bool {
  any it in shown { it.child_id == child_id and it.team.id == team_id }
}
