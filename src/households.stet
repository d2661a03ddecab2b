// A household is some adults, and the children whom they bring to the box.
import calls { Edit }
import server/backend { Now, Tx, User }
import ../share/league { HouseholdName }
import ./access
import ./adults { Adult }
import ./children { ListedChild }
import ./state { Household, State }

pub data OwnHousehold {
  name: HouseholdName,
  children: List<ListedChild>,
  adults: List<Adult>,
  invitation_code: Text?,
}

export query mine(user: User, now: Now, db: State) -> OwnHousehold? {
  if not db.adults.has(user.id) { return none }
  (_, household) = access.household(db, user)
  OwnHousehold {
    name: household.name,
    children: children.of_user(db, user),
    adults: adults.of_user(db, user),
    invitation_code: if household.invitation is some(open) and now < open.expires {
      open.code
    } else {
      none
    },
  }
}

export mutation start(user: User, edit db: State, edit tx: Tx, name: HouseholdName) {
  if db.adults.has(user.id) { fail calls.invalid("You already belong to a household.") }
  id = tx.new_id()
  db.households.insert(id, Household { name, founder_id: user.id })
  db.adults.insert(user.id, id)
}

export mutation rename(user: User, edit db: State, name: Edit<HouseholdName>) -> HouseholdName {
  (id, household) = access.household(db, user)
  new_name = name.over(household.name)
  db.households.put(id, Household { ..household, name: new_name })
  new_name
}
