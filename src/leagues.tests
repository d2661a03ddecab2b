// The two leagues that scenes start from. Each team is given by its id, and in either league
// `reserve` has a team's own coach reserve an hour.
import server/scenarios { TestClient }
import ../share/hours { Hour, april_on, hour_on, march }
import ../share/league { Allowance, TeamName }
import ./account { signed_in }
import ./floor
import ./helpers { parent_of, run_of, whole_floor }
import ./people { invited }
import ./posting { Pattern }
import ./reservations
import ./teams { TeamDetails }

fn add_team(admin: TestClient, name: TeamName, coach_id: Text, allowance: Allowance = 2) -> Text {
  admin.send(Server.teams.add([coach_id], TeamDetails { name, allowance }))
}

// ## The small league, which has two weeks of hours and no families yet

// Cora coaches the Hawks, and Otto the Otters and the Pines.
pub data League {
  admin: TestClient,
  cora: TestClient,
  otto: TestClient,
  hawks: Text,
  otters: Text,
  pines: Text,
}

// Each team may have two hours a week. The floor is open at 5, 6, 7 and 8 pm, from Tuesday to
// Thursday, this week (March 2 to 4) and next (March 9 to 11).
pub fn League.new() -> League {
  (admin, (cora, cora_id), (otto, otto_id)) = (signed_in("admin"), invited("cora"), invited("otto"))
  evenings = Pattern {
    ..run_of(4, hour_on(2, 17)),
    last_day: march(11),
    weekdays: [:tuesday, :wednesday, :thursday],
  }

  _ = admin.send(Server.posting.post(evenings))
  hawks = add_team(admin, "Hawks", cora_id)
  otters = add_team(admin, "Otters", otto_id)
  pines = add_team(admin, "Pines", otto_id)
  League { admin, cora, otto, hawks, otters, pines }
}

pub fn League.coach_of(self, team_id: Str) -> TestClient {
  if team_id == @hawks { @cora } else { @otto }
}

pub fn League.reserve(self, team_id: Str, hour: Hour) {
  @coach_of(team_id).send(Server.reservations.reserve(team_id, hour))
}

// The name of the team that has the hour, or else "open" or "not posted".
pub fn League.holder(self, hour: Hour) -> Text {
  schedule = @admin.send(Server.floor.schedule(hour.date))
  posted = schedule.hours.first_where(it => it.hour == hour) else return "not posted"
  posted.team?.name else "open"
}

// ## The spring league, whose six weeks differ from each other, for weekly changes and closures

// Cora coaches Tyke, and Otto coaches Novice.
pub data Spring {
  admin: TestClient,
  cora: TestClient,
  otto: TestClient,
  hill: TestClient,
  sky: TestClient,
  tyke: Text,
  novice: Text,
}

// The floor is open at 5, 6, 7 and 8 pm each Tuesday and Thursday from March 2 to April 8, except
// on March 23. The Hills have Ava on Tyke and Ben on Novice, and the Skys have Cy on Tyke.
pub fn Spring.new() -> Spring {
  (admin, (cora, cora_id), (otto, otto_id)) = (signed_in("admin"), invited("cora"), invited("otto"))
  evenings = Pattern {
    ..run_of(4, hour_on(2, 17)),
    last_day: april_on(8, 17).date,
    weekdays: [:tuesday, :thursday],
  }

  _ = admin.send(Server.posting.post(evenings))
  _ = admin.send(Server.posting.clear_open(march(23), march(23)))
  tyke = add_team(admin, "Tyke", cora_id, allowance: 1)
  novice = add_team(admin, "Novice", otto_id)
  hill = parent_of("Hill", [("Ava", tyke), ("Ben", novice)])
  sky = parent_of("Sky", [("Cy", tyke)])
  league = Spring { admin, cora, otto, hill, sky, tyke, novice }
  for hour in [hour_on(2, 17), hour_on(9, 18), hour_on(16, 20)] { league.reserve(novice, hour) }
  league.reserve(tyke, april_on(1, 17))
  league
}

// The spring league, in which Tyke also has March 2 at 6 pm.
pub fn busy_spring() -> Spring {
  league = Spring()
  league.reserve(league.tyke, hour_on(2, 18))
  league
}

pub fn Spring.coach_of(self, team_id: Str) -> TestClient {
  if team_id == @tyke { @cora } else { @otto }
}

pub fn Spring.reserve(self, team_id: Str, hour: Hour) {
  @coach_of(team_id).send(Server.reservations.reserve(team_id, hour))
}

// Tyke's hours in the six weeks that are posted.
pub fn Spring.tyke_hours(self) -> List<Hour> {
  whole_floor(@admin, weeks: 6).filter(it => it.team?.id == @tyke).map(it => it.hour)
}
