// How a family's practices add up to trips, and to waiting.
import time { Date }
import ./hours { Hour }

const evening_start = 16 * 60

// Before the evening, a family goes home during any longer gap.
const longest_daytime_wait = 2 * 60

// One visit to the arena. The times and the waiting are in minutes.
pub data Trip { date: Date, arrive: Int, leave: Int, waiting: Int = 0 }

pub fn Trip.covers(self, hour: Hour) -> Bool {
  hour.date == @date and @arrive <= hour.start and hour.end() <= @leave
}

// The trips for these practices, which are in the floor schedule's order.
pub fn trips_for(practices: [Hour]) -> List<Trip> {
  require every later in 0..practices.size {
    every earlier in 0..later { is_before(practices[earlier], practices[later]) }
  }

  // No child misses a practice.
  claim every hour in practices {
    any trip in result { trip.covers(hour) }
  }

  // A family's practices on one evening are all in the same trip.
  claim every trip in result {
    every one in practices {
      every other in practices {
        if share_an_evening(one, other) { trip.covers(one) == trip.covers(other) }
      }
    }
  }

  // At any time of day, a family makes a trip for just those practices that it doesn't stay on for.
  claim result.size == trip_count(practices)
  claim every trip in result {
    every hour in practices {
      if trip.covers(hour) { (hour.start == trip.arrive) == needs_a_trip(hour, practices) }
    }
  }

  // No two trips overlap, so no practice is in two.
  claim are_apart(result)

  // A trip begins and ends with a practice, and its waiting is just the time between practices.
  claim every trip in result { fits(trip, practices) }

  var trips = List<Trip>()
  for done, hour in practices {
    invariant (done == 0) == trips.is_empty()
    invariant if trips.last() is some(last) {
      last.date == practices[done - 1].date and last.leave == practices[done - 1].end()
    }

    invariant are_apart(trips)
    invariant every earlier in practices[..done] {
      any trip in trips { trip.covers(earlier) }
    }

    invariant every trip in trips { fits(trip, practices[..done]) }
    invariant trips.size == practices[..done].count(it => needs_a_trip(it, practices))
    invariant every trip in trips {
      every earlier in practices[..done] {
        if trip.covers(earlier) {
          (earlier.start == trip.arrive) == needs_a_trip(earlier, practices)
        }
      }
    }

    prove needs_a_trip(hour, practices) == (done == 0 or not stays_on(practices[done - 1], hour))

    if edit trips.last() is some(trip) and trip.waits_for(hour) {
      trip.waiting += hour.start - trip.leave
      trip.leave = hour.end()
    } else {
      trips.push(Trip { date: hour.date, arrive: hour.start, leave: hour.end() })
    }
  }

  trips
}

// Whether a family that's on this trip stays for a later practice.
fn Trip.waits_for(self, next: Hour) -> Bool {
  is_evening = @leave >= evening_start + hours.hour_length
  next.date == @date and (is_evening or next.start - @leave <= longest_daytime_wait)
}

fn is_before(earlier: Hour, later: Hour) -> Bool {
  earlier.date < later.date or (earlier.date == later.date and earlier.end() <= later.start)
}

// ## The words that the claims use

spec fn share_an_evening(one: Hour, other: Hour) -> Bool {
  one.date == other.date and one.start >= 16 * 60 and other.start >= 16 * 60
}

// Whether a family that's at one practice stays at the box for a later one.
pub spec fn stays_on(earlier: Hour, later: Hour) -> Bool {
  earlier.date == later.date
    and earlier.start < later.start
    and (earlier.start >= 16 * 60 or later.start - (earlier.start + 60) <= 2 * 60)
}

pub spec fn needs_a_trip(hour: Hour, practices: [Hour]) -> Bool {
  every earlier in practices { not stays_on(earlier, hour) }
}

pub spec fn trip_count(practices: [Hour]) -> Int {
  practices.count(hour => needs_a_trip(hour, practices))
}

// A trip is only followed by another that day if it's over before 5 pm.
spec fn are_apart(trips: [Trip]) -> Bool {
  every j in 0..trips.size {
    every i in 0..j {
      trips[i].date < trips[j].date
        or (trips[i].date == trips[j].date and trips[i].leave < min(trips[j].arrive, 17 * 60))
    }
  }
}

spec fn fits(trip: Trip, practices: [Hour]) -> Bool {
  (any first in practices { trip.covers(first) and first.start == trip.arrive })
    and (any last in practices { trip.covers(last) and last.end() == trip.leave })
    and trip.waiting == trip.leave - trip.arrive - 60 * practices.count(hour => trip.covers(hour))
    and trip.waiting >= 0
}
