import ./hours { hour_on, march }

test "an evening is one trip, and only its gaps are waiting" {
  evening = [hour_on(2, 16), hour_on(2, 17), hour_on(2, 18, 15), hour_on(2, 23)]
  expect trips_for(evening)
    == [Trip { date: march(2), arrive: 16 * 60, leave: 24 * 60, waiting: 15 + 225 }]
}

test "each evening is its own trip, with no waiting overnight" {
  expect trips_for([hour_on(2, 17), hour_on(3, 19)]).map(trip => trip.waiting) == [0, 0]
  expect trips_for([]).is_empty()
}

test "in the daytime a family waits two hours, and no longer" {
  expect trips_for([hour_on(6, 9), hour_on(6, 12)]).map(trip => trip.waiting) == [120]
  expect trips_for([hour_on(6, 9), hour_on(6, 12, 15)]).size == 2
  expect trips_for([hour_on(6, 15), hour_on(6, 16)]).size == 1
  expect trips_for([hour_on(6, 15, 45), hour_on(6, 20)]).size == 2
  expect trips_for([hour_on(6, 16), hour_on(6, 20)]).size == 1
}

type Quarters = Int where 0 <= it <= 24

// The plain model of trips. It lives through each day a quarter hour at a time.
pub fn live_through(practices: [Hour]) -> List<Trip> {
  var trips = List<Trip>()
  for date in Set.of(practices.map(hour => hour.date).sorted()) {
    starts = practices.filter(hour => hour.date == date).map(hour => Int(hour.start))
    var is_at_box = false, latest = 0
    for now in 0..1440 by 15 {
      if starts.first_where(start => start <= now < start + 60) is some(start) {
        if not is_at_box { trips.push(Trip { date, arrive: now, leave: now }) }
        (is_at_box, latest) = (true, start)
        trips[trips.size - 1].leave = now + 15
      } else if is_at_box {
        is_at_box = starts.any(next => next > now and (latest >= 960 or next <= latest + 180))
        if is_at_box { trips[trips.size - 1].waiting += 15 }
      }
    }
  }

  trips
}

test "a day's trips match a family that lives through it" (gaps: List<Quarters>) {
  var practices = List<Hour>(), free_from = 360
  for gap in gaps {
    start = hours.Start.of(free_from + gap * 15) else break
    practices.push(Hour { date: march(6), start })
    free_from = start + 60
  }

  expect trips_for(practices) == live_through(practices)
}
