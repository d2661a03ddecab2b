// A household is some adults, and the children whom they bring to the box.
import calls { Edit }
import server/backend { Tx, User }
import ../share/league { HouseholdName }
import ./access
import ./children { ListedChild }
import ./state { Household, State }

pub data OwnHousehold { name: HouseholdName, children: List<ListedChild> }

export query mine(user: User, db: State) -> OwnHousehold? {
  if not db.adults.has(user.id) { return none }
  (_, household) = access.household(db, user)
  OwnHousehold { name: household.name, children: children.of_user(db, user) }
}

export mutation start(user: User, edit db: State, edit tx: Tx, name: HouseholdName) {
  check_has_none(db, user)
  id = tx.new_id()
  db.households.insert(id, Household { name })
  db.adults.insert(user.id, id)
}

export mutation rename(user: User, edit db: State, name: Edit<HouseholdName>) -> HouseholdName {
  (id, household) = access.household(db, user)
  new_name = name.over(household.name)
  db.households.put(id, Household { name: new_name })
  new_name
}

fn check_has_none(db: State, user: User) {
  if db.adults.has(user.id) { fail calls.invalid("You already belong to a household.") }
}
