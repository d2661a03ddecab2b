// What a coach does with an hour, and the same again in the weeks that follow.
import json { Json }
import ./hours { Hour, share_a_week }

pub const most_weeks = 52

pub type WeekCount = Int where 2 <= it <= most_weeks, "Choose from 2 to 52 weeks."

pub type Deed = reserve(hour: Hour) | move(from: Hour, to: Hour) | release(hour: Hour)

pub Deed is Json

// The hour that it's known by, which for a move is the new one.
pub fn Deed.hour(self) -> Hour {
  match self {
    :reserve(hour) | :move(_, hour) | :release(hour) => hour
  }
}

pub fn Deed.taken(self) -> Hour? {
  match self {
    :reserve(hour) | :move(_, hour) => hour
    :release(_) => none
  }
}

pub fn Deed.given_up(self) -> Hour? {
  match self {
    :move(hour, _) | :release(hour) => hour
    :reserve(_) => none
  }
}

// This deed, and then the same in each week after it. There are fewer if the calendar ends first.
pub fn Deed.weekly(self, weeks: WeekCount) -> List<Deed> {
  claim every deed: Deed {
    result.has(deed) == any ahead in 0..weeks { deed.repeats(self, ahead) }
  }

  claim are_in_separate_weeks(result)
  claim every deed in result { deed.stays_in_its_week() == @stays_in_its_week() }

  List.filled_by(weeks, ahead => ahead).filter_map(ahead => @weeks_later(ahead))
}

fn Deed.weeks_later(self, weeks: Int) -> Deed? {
  match self {
    :reserve(hour) => :reserve(try hour.weeks_later(weeks))
    :move(from, to) => :move(try from.weeks_later(weeks), try to.weeks_later(weeks))
    :release(hour) => :release(try hour.weeks_later(weeks))
  }
}

// ## The words that the claims use

// Whether this is `first`, at the same weekdays and times, so many weeks later.
pub spec fn Deed.repeats(self, first: Deed, weeks: Int) -> Bool {
  match (self, first) {
    (:reserve(hour), :reserve(earlier)) | (:release(hour), :release(earlier)) =>
      is_later(hour, earlier, weeks)
    (:move(from, to), :move(first_from, first_to)) =>
      is_later(from, first_from, weeks) and is_later(to, first_to, weeks)
    else => false
  }
}

spec fn is_later(hour: Hour, earlier: Hour, weeks: Int) -> Bool {
  hour.start == earlier.start and hour.date.day_number() == earlier.date.day_number() + 7 * weeks
}

pub spec fn Deed.stays_in_its_week(self) -> Bool {
  if self is :move(from, to) { share_a_week(from.date, to.date) } else { true }
}

pub spec fn are_in_separate_weeks(listed: [Deed]) -> Bool {
  every j in 0..listed.size {
    every i in 0..j {
      not share_a_week(listed[i].hour().date, listed[j].hour().date)
    }
  }
}
