// The league that scenes about weekly changes start from.
import server/scenarios { TestClient }
import ../share/hours { Hour, april_on, hour_on }
import ./account { signed_in }
import ./floor
import ./people { invited }
import ./posting { Pattern, run_of }
import ./reservations
import ./small_league { parent_of }
import ./teams { TeamDetails }

// Cora coaches Tyke, and Otto coaches Novice. Each team is given by its id.
pub data Spring {
  admin: TestClient,
  cora: TestClient,
  otto: TestClient,
  hill: TestClient,
  sky: TestClient,
  tyke: Text,
  novice: Text,
}

// The floor is open at 5, 6, 7 and 8 pm each Tuesday and Thursday from March 2 to April 8, except
// on March 23. The Hills have Ava on Tyke and Ben on Novice, and the Skys have Cy on Tyke.
pub fn Spring.new() -> Spring {
  (admin, (cora, cora_id), (otto, otto_id)) = (signed_in("admin"), invited("cora"), invited("otto"))
  evenings = Pattern {
    ..run_of(4, hour_on(2, 17)),
    last_day: april_on(8, 17).date,
    weekdays: [:tuesday, :thursday],
  }

  _ = admin.send(Server.posting.post(evenings))
  _ = admin.send(Server.posting.clear_open(hours.march(23), hours.march(23)))
  tyke = admin.send(Server.teams.add([cora_id], TeamDetails { name: "Tyke", allowance: 1 }))
  novice = admin.send(Server.teams.add([otto_id], TeamDetails { name: "Novice", allowance: 2 }))
  hill = parent_of("Hill", [("Ava", tyke), ("Ben", novice)])
  sky = parent_of("Sky", [("Cy", tyke)])
  league = Spring { admin, cora, otto, hill, sky, tyke, novice }
  for hour in [hour_on(2, 17), hour_on(9, 18), hour_on(16, 20)] { league.novice_takes(hour) }
  league.tyke_takes(april_on(1, 17))
  league
}

pub fn Spring.tyke_takes(self, hour: Hour) { @cora.send(Server.reservations.reserve(@tyke, hour)) }

// Tyke's hours in the six weeks that are posted.
pub fn Spring.tyke_hours(self) -> List<Hour> {
  weeks =
    List.filled_by(6, i => @admin.send(Server.floor.schedule(hours.march(1).plus_days(7 * i))))
  weeks.flat_map(week => week.hours.filter(it => it.team?.id == @tyke).map(it => it.hour))
}

pub fn Spring.novice_takes(self, hour: Hour) {
  @otto.send(Server.reservations.reserve(@novice, hour))
}
