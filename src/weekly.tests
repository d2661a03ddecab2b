import server/scenarios { move_clock }
import ../share/hours { Hour, april_on, hour_on }
import ./main { play }
import ./posting { run_of }
import ./spring_league { Spring }
import ./teams { change_team }

with scenarios

const tuesdays = Deed.reserve(hour_on(2, 18))

fn Spring.season(self, first: Deed) -> Season { @cora.send(Server.weekly.list(@tyke, first)) }

// What's in the way in each of the weeks that the list starts with.
fn Spring.obstacles(self, first: Deed) -> List<Obstacle?> {
  season = @season(first)
  season.weeks[..season.usual_count].map(it => it.obstacle)
}

test "a reservation skips a week for the first reason that applies" {
  play(() => {
    league = Spring()
    expect league.obstacles(tuesdays)
      == [none, some(:taken_by("Novice")), none, some(:not_posted), some(:allowance_used), none]

    // Tyke is now out of allowance in every week, and has the hour in one that has gone by.
    for day in [2, 16] { league.tyke_takes(hour_on(day, 18)) }
    change_team(league.admin, league.tyke, team => team.allowance = 0)
    move_clock(38h)  // to 6 pm on Tuesday
    expect league.obstacles(tuesdays) == [
      some(:already_started),
      some(:taken_by("Novice")),
      some(:already_yours),
      some(:not_posted),
      some(:allowance_used),
      some(:allowance_used),
    ]
    expect league.obstacles(:reserve(hour_on(2, 17)))[0] == some(:already_started)
    expect league.obstacles(:reserve(hour_on(1, 17)))[0] == some(:not_posted)
  })
}

test "a move or a release needs the practice first, and never needs allowance" {
  play(() => {
    league = Spring()
    for day in [4, 11, 18, 25] { league.tyke_takes(hour_on(day, 19)) }
    change_team(league.admin, league.tyke, team => team.allowance = 0)
    move_clock(38h)  // to 6 pm on Tuesday
    expect league.obstacles(:move(hour_on(4, 19), hour_on(2, 18))) == [
      some(:already_started),
      some(:taken_by("Novice")),
      none,
      some(:not_posted),
      some(:no_practice),
      some(:no_practice),
    ]
    expect league.obstacles(:move(hour_on(4, 19), hour_on(4, 19)))[0] == some(:already_yours)
    expect league.obstacles(:release(hour_on(2, 18))).all(it => it == some(:no_practice))

    move_clock(49h)  // to 7 pm on Thursday
    expect league.obstacles(:move(hour_on(4, 19), hour_on(4, 20)))[..2]
      == [some(:already_started), none]
    expect league.obstacles(:release(hour_on(4, 19)))
      == [some(:already_started), none, none, none, some(:no_practice), some(:no_practice)]
  })
}

test "the list starts at enough of its 52 weeks to reach the last posted hour, and 2 at least" {
  play(() => {
    league = Spring()
    expect league.season(tuesdays).weeks.map(it => it.deed) == tuesdays.weekly(52)
    expect league.season(:reserve(april_on(6, 18))).usual_count == 2
    expect league.season(:reserve(hour_on(3, 18))).usual_count == 2

    for (ahead, count) in [(52, 6), (20, 21), (51, 52)] {
      later = hour_on(2, 18).weeks_later(ahead) else never
      _ = league.admin.send(Server.posting.post(run_of(1, later)))
      expect league.season(tuesdays).usual_count == count
      expect league.season(:move(hour_on(4, 19), hour_on(2, 18))).usual_count == count
      expect league.season(:move(hour_on(2, 18), hour_on(4, 19))).usual_count == 6
    }
  })
}

test "there's no list for a move to another week" {
  play(() => {
    expect Spring().season(:move(april_on(1, 17), april_on(6, 18))) fails e
      and e.message == "A practice can only be moved within its week."
  })
}

// The trips saved, the trips added, the longest wait and whether it's a second hour.
fn Spring.figures(self, first: Deed) -> List<(Int, Int, Int, Bool)> {
  @season(first).weeks
    .filter_map(it => it.figures)
    .map(it => (it.impact.saved, it.impact.added, it.impact.longest_wait, it.is_second))
}

test "each week that can be reserved or moved has its own figures" {
  play(() => {
    league = Spring()
    expect league.figures(tuesdays) == [(1, 1, 0, false), (1, 1, 60, false), (0, 2, 0, false)]

    change_team(league.admin, league.tyke, team => team.allowance = 2)
    expect league.figures(:reserve(april_on(1, 20))) == [(2, 0, 120, true), (0, 2, 0, false)]
    expect league.figures(:move(april_on(1, 17), april_on(1, 20))) == [(0, 0, 0, false)]
    expect league.figures(:release(april_on(1, 17))).is_empty()

    // With April 1, Tyke has Thursday at 5 pm in three weeks.
    for day in [4, 18] { league.tyke_takes(hour_on(day, 17)) }
    expect league.figures(:move(hour_on(4, 17), hour_on(2, 18)))
      == [(1, 0, 0, false), (1, 0, 60, false), (0, 0, 0, false)]
  })
}
