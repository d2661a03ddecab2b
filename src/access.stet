// Who may see and do what. Queries and mutations get their rows from these functions, and don't
// test the user themselves.
import calls
import server/backend { User }
import ./roles { Role }
import ./state { State, Team }

pub fn has_role(user: User, least: Role) -> Bool { user.role >= least.rank() }

// Being a scheduler doesn't make someone a team's coach.
pub fn coached_team(db: State, user: User, team_id: Str) -> Team {
  if db.teams.get(team_id) is some(team) and team.coach_ids.has(user.id) { return team }
  fail calls.forbidden("You don't coach that team.")
}
