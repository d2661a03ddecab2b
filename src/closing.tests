import server/scenarios { move_clock }
import ../share/hours { hour_on, march, midnight }
import ./main { play }
import ./spring_league { Spring }

with scenarios

// From 6 am on one day of March to midnight at the end of another.
pub fn whole_days(first: Int, last: Int) -> Closure {
  Closure {
    first_day: march(first),
    first_time: 6 * 60,
    last_day: march(last),
    last_time: midnight,
  }
}

pub fn between(first: Hour, last: Hour) -> Closure {
  Closure {
    first_day: first.date,
    first_time: first.start,
    last_day: last.date,
    last_time: last.start,
  }
}

// The spring league, in which Tyke also has March 2 at 6 pm.
pub fn busy_spring() -> Spring {
  league = Spring()
  league.tyke_takes(hour_on(2, 18))
  league
}

// How many hours would go, and each practice with its team's name.
fn Spring.listed(self, closure: Closure) -> (Int, List<(Hour, Text)>) {
  shown = @admin.send(Server.closing.preview(closure))
  (shown.hour_count, shown.practices.map(it => (it.hour, copy it.team.name)))
}

test "a closure lists the hours that fall in it even in part, and not those that only touch it" {
  play(() => {
    league = busy_spring()
    novice = (hour_on(2, 17), Text("Novice"))
    tyke = (hour_on(2, 18), Text("Tyke"))
    expect league.listed(whole_days(1, 1)) == (0, [])
    expect league.listed(whole_days(2, 2)) == (4, [novice, tyke])
    expect league.listed(between(hour_on(2, 18), hour_on(2, 19))) == (1, [tyke])
    expect league.listed(between(hour_on(2, 18), hour_on(2, 19, 15))) == (2, [tyke])
    expect league.listed(between(hour_on(2, 17, 45), hour_on(2, 18))) == (1, [novice])
    expect league.listed(between(hour_on(4, 19, 30), hour_on(16, 20)))
      == (13, [(hour_on(9, 18), "Novice")])
    expect league.listed(whole_days(2, 15)) == (16, [novice, tyke, (hour_on(9, 18), "Novice")])
  })
}

test "an hour that has started isn't listed" {
  play(() => {
    league = busy_spring()
    move_clock(37h + 30m)  // to 5:30 pm on Tuesday
    expect league.listed(whole_days(1, 2)) == (3, [(hour_on(2, 18), "Tyke")])
  })
}

test "a closure that doesn't end after it begins, or that covers over 14 dates, is refused" {
  play(() => {
    league = busy_spring()
    (backward, too_long) =
      ("A closure has to end after it begins.", "A closure can cover up to 14 dates.")
    for (closure, message) in [
      (between(hour_on(2, 6), hour_on(16, 6)), too_long),
      (Closure { ..whole_days(2, 2), last_day: Date.of(9999, 12, 31) else never }, too_long),
      (between(hour_on(2, 19), hour_on(2, 19)), backward),
      (between(hour_on(2, 19), hour_on(2, 18, 45)), backward),
      (whole_days(4, 2), backward),
    ] {
      expect league.listed(closure) fails e and e.message == message
    }
  })
}
