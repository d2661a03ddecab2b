// What a coach is sent to plan their team's week.
import ./floor_week { FloorWeek, PracticeNote }
import ./hours { Hour }
import ./league { TeamTag }

pub data Player { key id: Text, name: Text }

// A household with a child on the team. `players` has only those who are on it, and `practices`
// has every hour of the week at which any of its children practice.
pub data Family { key id: Text, name: Text, players: List<Player>, practices: List<Hour> }

// An hour that the team has. If it gives that up and takes it again, the id is different.
pub data Reservation { hour: Hour, id: Text? }

pub data Plan {
  team: TeamTag,
  allowance: Int,
  schedule: FloorWeek,
  reservations: List<Reservation>,
  families: List<Family>,
  canceled: List<PracticeNote>,
}
