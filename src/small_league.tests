// The league that most scenes start from.
import server/scenarios { TestClient }
import ../share/hours { Hour, hour_on, march }
import ../share/league { ChildName, HouseholdName, TeamName }
import ./account { joined, signed_in }
import ./children { ChildDetails }
import ./floor
import ./households
import ./people { invited }
import ./posting { Pattern, run_of }
import ./teams { TeamDetails }
import ./reservations

// Cora coaches the Hawks, and Otto the Otters and the Pines. Each team is given by its id.
pub data League {
  admin: TestClient,
  cora: TestClient,
  otto: TestClient,
  hawks: Text,
  otters: Text,
  pines: Text,
}

// Each team may have two hours a week. The floor is open at 5, 6, 7 and 8 pm, from Tuesday to
// Thursday, this week (March 2 to 4) and next (March 9 to 11).
pub fn League.new() -> League {
  (admin, (cora, cora_id), (otto, otto_id)) = (signed_in("admin"), invited("cora"), invited("otto"))
  evenings = Pattern {
    ..run_of(4, hour_on(2, 17)),
    last_day: march(11),
    weekdays: [:tuesday, :wednesday, :thursday],
  }

  _ = admin.send(Server.posting.post(evenings))
  hawks = add_team(admin, "Hawks", cora_id)
  otters = add_team(admin, "Otters", otto_id)
  pines = add_team(admin, "Pines", otto_id)
  League { admin, cora, otto, hawks, otters, pines }
}

fn add_team(admin: TestClient, name: TeamName, coach_id: Text) -> Text {
  admin.send(Server.teams.add([coach_id], TeamDetails { name }))
}

// Has the team's own coach reserve the hour.
pub fn League.reserve(self, team_id: Str, hour: Hour) {
  coach = if team_id == @hawks { @cora } else { @otto }
  coach.send(Server.reservations.reserve(team_id, hour))
}

// The name of the team that has the hour, or else "open" or "not posted".
pub fn League.holder(self, hour: Hour) -> Text {
  schedule = @admin.send(Server.floor.schedule(hour.date))
  posted = schedule.hours.first_where(it => it.hour == hour) else return "not posted"
  posted.team?.name else "open"
}

// Someone who has joined and started a household. Each child is a name and a team's id.
pub fn parent_of(household: HouseholdName, players: List<(ChildName, Text)>) -> TestClient {
  parent = joined(household.lower_ascii())
  parent.send(Server.households.start(household))
  for (name, team_id) in players {
    parent.send(Server.children.add(ChildDetails { name, team_ids: [team_id] }))
  }

  parent
}
