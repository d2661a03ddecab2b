// What a coach means to do with an open hour. The page keeps only this, and makes from it the
// `Choice` that has figures and the `Deed` that the server is sent.
import ../../share/deeds { Deed }
import ../../share/hours { Hour }
import ../../share/impact { Choice }
import ../../share/team_plan { Plan, Reservation }

// A move is of a reservation, and not just of its hour, which the team may lose and take again.
pub data Intent { hour: Hour, moving: Reservation? }

pub fn Intent.choice(self) -> Choice { Choice { hour: @hour, instead_of: @moving?.hour } }

pub fn Intent.deed(self) -> Deed {
  if @moving is some(own) { :move(own.hour, @hour) } else { :reserve(@hour) }
}

pub fn Intent.is_on_offer(self, plan: Plan) -> Bool {
  plan.open_hours().has(@hour) and (@moving is none or plan.movable().any(it => it == @moving))
}
