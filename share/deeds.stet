// What a coach does with an hour, and the same again in the weeks that follow.
import json { Json }
import ./hours { Hour }

pub const most_weeks = 52

pub const schedule_changed =
  "The schedule has changed, so nothing was done. Check the list, and confirm again."

pub type WeekCount = Int where 2 <= it <= most_weeks, "Choose from 2 to 52 weeks."

pub type Deed = reserve(hour: Hour) | move(from: Hour, to: Hour) | release(hour: Hour)

pub Deed is Json

// The hour that it's known by, which for a move is the new one.
pub fn Deed.hour(self) -> Hour {
  match self {
    :reserve(hour) | :move(_, hour) | :release(hour) => hour
  }
}

pub fn Deed.taken(self) -> Hour? {
  match self {
    :reserve(hour) | :move(_, hour) => hour
    :release(_) => none
  }
}

pub fn Deed.given_up(self) -> Hour? {
  match self {
    :move(hour, _) | :release(hour) => hour
    :reserve(_) => none
  }
}

// This deed, and then the same in each week after it. There are fewer if the calendar ends first.
pub fn Deed.weekly(self, weeks: WeekCount) -> List<Deed> {
  var deeds = List<Deed>()
  for ahead in 0..weeks { deeds.push(@weeks_later(ahead) else break) }

  deeds
}

fn Deed.weeks_later(self, weeks: Int) -> Deed? {
  match self {
    :reserve(hour) => :reserve(try hour.weeks_later(weeks))
    :move(from, to) => :move(try from.weeks_later(weeks), try to.weeks_later(weeks))
    :release(hour) => :release(try hour.weeks_later(weeks))
  }
}
