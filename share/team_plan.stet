// What a coach is sent to plan their team's week.
import ./floor_week { FloorWeek, PracticeNote }
import ./hours { Hour }
import ./impact { Choice, Rated }
import ./league { TeamTag }

pub data Player { key id: Text, name: Text }

// A household with a child on the team. `players` has only those who are on it, and `practices`
// has every hour of the week at which any of its children practice.
pub data Family { key id: Text, name: Text, players: List<Player>, practices: List<Hour> }

// An hour that the team has. If it gives that up and takes it again, the id is different.
pub data Reservation { hour: Hour, id: Text? }

pub data Plan {
  team: TeamTag,
  allowance: Int,
  schedule: FloorWeek,
  reservations: List<Reservation>,
  families: List<Family>,
  canceled: List<PracticeNote>,
}

pub fn Plan.has_room(self) -> Bool { @reservations.size < @allowance }

// The hours that a team could still take, in order.
pub fn Plan.open_hours(self) -> List<Hour> {
  @schedule.hours.filter(it => it.team is none and not it.has_started).map(it => it.hour)
}

// The team's practices that haven't started.
pub fn Plan.movable(self) -> List<Reservation> {
  @reservations.filter(own => @schedule.hours.any(it => it.hour == own.hour and not it.has_started))
}

// An hour's tile, its dialog and its row in a list of weeks all get their figures here, so that
// they agree.
pub fn Plan.rate(self, choices: [Choice]) -> List<Rated> {
  impact.rate(choices, @reservations.map(it => it.hour), @families.map(it => it.practices))
}
