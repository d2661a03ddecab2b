// Who may see and do what. Queries and mutations get their rows from these functions, and don't
// test the user themselves.
import calls
import server/backend { User }
import server/private_rows
import ../share/league { ChildName }
import ./roles { Role }
import ./state { Child, Household, State, Team }

pub fn has_role(user: User, least: Role) -> Bool { user.role >= least.rank() }

// Being a scheduler doesn't make someone a team's coach.
pub fn coached_team(db: State, user: User, team_id: Str) -> Team {
  if db.is_coach(user.id, team_id) and db.teams.get(team_id) is some(team) { return team }
  fail calls.forbidden("You don't coach that team.")
}

pub fn coaches_this_season(db: State, user: User, team_id: Str) -> Bool {
  db.teams.get(team_id)?.is_playing == true and db.is_coach(user.id, team_id)
}

const not_playing = "Your team isn't playing this season."

// Children stay listed on a team that has stopped playing, but are no longer its coach's business.
// So whatever shows them is forbidden, before anything else is looked at.
pub fn playing_team(db: State, user: User, team_id: Str) -> Team {
  team = coached_team(db, user, team_id)
  if not coaches_this_season(db, user, team_id) { fail calls.forbidden(not_playing) }
  team
}

// For someone who has passed `coached_team`. Asking for an hour shows them nothing, so they may
// ask. The request is only invalid, like one that's over the allowance, and what's wrong with the
// hour itself is told first.
pub fn check_may_take_hours(db: State, user: User, team_id: Str) {
  if not coaches_this_season(db, user, team_id) { fail calls.invalid(not_playing) }
}

// The user's own household, and its id.
pub fn household(db: State, user: User) -> (Text, Household) {
  id = db.adults.get(user.id) else fail calls.invalid("You don't belong to a household.")
  (id, db.households.get(id) else panic("a household lasts as long as it has an adult"))
}

// The household that a code lets someone into, and its id.
pub fn inviting_household(db: State, code: Str, now: Moment) -> (Text, Household) {
  claim if succeeds { db.households.row(result.0)?.invitation?.code == code }

  if db.households.find(it => it.code, code) is some(found)
      and found.1.invitation is some(invitation)
      and now < invitation.expires {
    return found
  }

  fail calls.not_found("That invitation no longer works. Ask for a new one.")
}

pub fn own_child(db: State, user: User, id: Str) -> Child {
  if db.children.get(id) is some(child) and db.adults.get(user.id) == child.household_id {
    return child
  }

  fail calls.not_found("That child isn't in your household.")
}

// A child on a team that the user coaches.
pub fn player(db: State, user: User, team_id: Str, child_id: Str) -> Child {
  _ = playing_team(db, user, team_id)
  if db.children.get(child_id) is some(child) and child.team_ids.has(team_id) { return child }
  fail calls.not_found("That child isn't on your team.")
}

// Only a child's household and their coaches this season see their name.
pub fn child_name(db: State, user: User, child: Child) -> ChildName? {
  claim if result is not none {
    db.adults.row(user.id) == child.household_id or any id in child.team_ids {
      db.teams.row(id) is some(team) and team.is_playing and team.coach_ids.has(user.id)
    }
  }

  is_family = db.adults.get(user.id) == child.household_id
  if not is_family and not child.team_ids.any(id => coaches_this_season(db, user, id)) {
    return none
  }

  child.name.read(private_rows.read_as(child.household_id))
}
