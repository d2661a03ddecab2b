// How adults come to share a household, and how they leave one.
import calls { Seen }
import server/backend { Tx, User }
import server/rules { no_caller }
import ./access
import ./account
import ./state { database, Household, Invitation, State }

const invitation_lifetime = 24h * 7

pub data Adult { key id: Text, name: Text, is_you: Bool, is_founder: Bool }

// The adults in the user's household.
pub fn of_user(db: State, user: User) -> List<Adult> {
  (household_id, household) = access.household(db, user)
  ids = db.adults.all_with_key(it => it.household, household_id).keys()
  ids.map(id => Adult {
    id,
    name: account.name_of(db, id),
    is_you: id == user.id,
    is_founder: household.founder_id == id,
  })
}

// A household has one invitation at a time, so this ends any earlier one.
export mutation invite(user: User, edit db: State, edit tx: Tx) {
  invitation = Invitation {
    code: tx.new_id(),
    expires: tx.now + invitation_lifetime,
    is_legacy: false,
  }

  set_invitation(edit db, user, invitation)
}

export mutation withdraw_invitation(user: User, edit db: State) {
  set_invitation(edit db, user, none)
}

export mutation accept(user: User, edit db: State, edit tx: Tx, code: Text) {
  // State's rules can't see a request, so they'd let anyone use up an invitation without its code.
  claim if succeeds {
    db.adults.row(user.id) is some(joined_id)
      and (old db).households.row(joined_id)?.invitation?.code == code
  }

  // Leaving a household can delete it, so that's only suggested once the link is known to work.
  (id, household) = access.inviting_household(db, code, tx.now)
  if db.adults.get(user.id) is some(own_id) {
    if own_id == id {
      fail calls.invalid(
        "This link is to your own household. Send it to the adult whom you're inviting."
      )
    }

    fail calls.invalid(
      "You already belong to a household. To join another, leave it first, and then open this link again."
    )
  }

  db.households.put(id, Household { ..household, invitation: none })
  db.adults.insert(user.id, id)
}

// This ends the invitation too, since whoever is removed could have copied it.
export mutation remove(user: User, edit db: State, adult_id: Text) {
  adult = of_user(db, user).first_where(it => it.id == adult_id and not it.is_you)
    else fail calls.not_found("That isn't one of the other adults in your household.")
  if adult.is_founder {
    fail calls.forbidden("Whoever started a household can't be removed from it.")
  }

  set_invitation(edit db, user, none)
  db.adults.remove(adult_id)
}

// The last adult to leave takes the household and its children with them. So this is refused if
// the adults have changed since the person saw them.
export mutation leave(user: User, edit db: State, seen: Seen<List<Adult>>) {
  (id, household) = access.household(db, user)
  seen.check_unchanged(of_user(db, user))
  founder_id = if household.founder_id == user.id { none } else { household.founder_id }
  db.households.put(id, Household { ..household, invitation: none, founder_id })
  db.adults.remove(user.id)
  if db.adults.count_by(it => it.household, id) > 0 { return }

  for child_id in db.children.all_with_key(it => it.household, id).keys() {
    invariant every key: Text {
      identical(db.children.row(key), (old db).children.row(key))
        or (db.children.row(key) is none and (old db).children.row(key)?.household_id == id)
    }

    db.children.remove(child_id)
  }

  db.households.remove(id)
}

// For an adult who has been disabled. Whoever did that isn't told if they have a household.
pub fn end_invitation_of(edit db: State, adult_id: Str) {
  id = db.adults.get(adult_id) else return
  if db.households.get(id) is some(household) and household.invitation is not none {
    db.households.put(id, Household { ..household, invitation: none })
  }
}

// Runs at each start. Nothing says whether a legacy link was made before its household's adult was
// disabled or after, so it ends either way.
pub fn end_legacy_invitations() {
  for member in database.members().list().items {
    if member.disabled and has_legacy_invitation(database.state(), member.id) {
      database.change(no_caller(), (db, _) => end_invitation_of(edit db, member.id))
    }
  }
}

fn has_legacy_invitation(db: State, adult_id: Str) -> Bool {
  db.adults.get(adult_id) is some(id) and db.households.get(id)?.invitation?.is_legacy == true
}

fn set_invitation(edit db: State, user: User, invitation: Invitation?) {
  (id, household) = access.household(db, user)
  db.households.put(id, Household { ..household, invitation })
}
