import tasks
import server/scenarios { Call, StoredRow, kill, move_clock, start, stored_rows }
import ../share/hours { Hour, april_on, hour_on }
import ./helpers { change_team, run_of }
import ./leagues { League, Spring }
import ./main { play }
import ./posting

with scenarios

const tuesdays = Deed.reserve(hour_on(2, 18))

fn Spring.season(self, first: Deed) -> Season { @cora.send(Server.weekly.list(@tyke, first)) }

// What's in the way in each of the weeks that the list starts with.
fn Spring.obstacles(self, first: Deed) -> List<Obstacle?> {
  season = @season(first)
  season.weeks[..season.usual_count].map(it => it.obstacle)
}

test "a reservation skips a week for the first reason that applies" {
  play(() => {
    league = Spring()
    expect league.obstacles(tuesdays)
      == [none, some(:taken_by("Novice")), none, some(:not_posted), some(:allowance_used), none]

    // Tyke is now out of allowance in every week, and has the hour in one that has gone by.
    for day in [2, 16] { league.reserve(league.tyke, hour_on(day, 18)) }
    change_team(league.admin, league.tyke, team => team.allowance = 0)
    move_clock(38h)  // to 6 pm on Tuesday
    expect league.obstacles(tuesdays) == [
      some(:already_started),
      some(:taken_by("Novice")),
      some(:already_yours),
      some(:not_posted),
      some(:allowance_used),
      some(:allowance_used),
    ]
    expect league.obstacles(:reserve(hour_on(2, 17)))[0] == some(:already_started)
    expect league.obstacles(:reserve(hour_on(1, 17)))[0] == some(:not_posted)
  })
}

test "a move or a release needs the practice first, and never needs allowance" {
  play(() => {
    league = Spring()
    for day in [4, 11, 18, 25] { league.reserve(league.tyke, hour_on(day, 19)) }
    change_team(league.admin, league.tyke, team => team.allowance = 0)
    move_clock(38h)  // to 6 pm on Tuesday
    expect league.obstacles(:move(hour_on(4, 19), hour_on(2, 18))) == [
      some(:already_started),
      some(:taken_by("Novice")),
      none,
      some(:not_posted),
      some(:no_practice),
      some(:no_practice),
    ]
    expect league.obstacles(:move(hour_on(4, 19), hour_on(4, 19)))[0] == some(:already_yours)
    expect league.obstacles(:release(hour_on(2, 18))).all(it => it == some(:no_practice))

    move_clock(49h)  // to 7 pm on Thursday
    expect league.obstacles(:move(hour_on(4, 19), hour_on(4, 20)))[..2]
      == [some(:already_started), none]
    expect league.obstacles(:release(hour_on(4, 19)))
      == [some(:already_started), none, none, none, some(:no_practice), some(:no_practice)]
  })
}

test "the list starts at enough of its 52 weeks to reach the last posted hour, and 2 at least" {
  play(() => {
    league = Spring()
    expect league.season(tuesdays).weeks.map(it => it.deed) == tuesdays.weekly(52)
    expect league.season(:reserve(april_on(6, 18))).usual_count == 2
    expect league.season(:reserve(hour_on(3, 18))).usual_count == 2

    for (ahead, count) in [(52, 6), (20, 21), (51, 52)] {
      later = hour_on(2, 18).weeks_later(ahead) else never
      _ = league.admin.send(Server.posting.post(run_of(1, later)))
      expect league.season(tuesdays).usual_count == count
      expect league.season(:move(hour_on(4, 19), hour_on(2, 18))).usual_count == count
      expect league.season(:move(hour_on(2, 18), hour_on(4, 19))).usual_count == 6
    }
  })
}

test "there's no list for a move to another week" {
  play(() => {
    expect Spring().season(:move(april_on(1, 17), april_on(6, 18))) fails e
      and e.message == "A practice can only be moved within its week."
  })
}

// The trips saved, the trips added, the longest wait and whether it's a second hour.
fn Spring.figures(self, first: Deed) -> List<(Int, Int, Int, Bool)> {
  @season(first).weeks
    .filter_map(it => it.figures)
    .map(it => (it.impact.saved, it.impact.added, it.impact.longest_wait, it.is_second))
}

test "each week that can be reserved or moved has its own figures" {
  play(() => {
    league = Spring()
    expect league.figures(tuesdays) == [(1, 1, 0, false), (1, 1, 60, false), (0, 2, 0, false)]

    change_team(league.admin, league.tyke, team => team.allowance = 2)
    expect league.figures(:reserve(april_on(1, 20))) == [(2, 0, 120, true), (0, 2, 0, false)]
    expect league.figures(:move(april_on(1, 17), april_on(1, 20))) == [(0, 0, 0, false)]
    expect league.figures(:release(april_on(1, 17))).is_empty()

    // With April 1, Tyke has Thursday at 5 pm in three weeks.
    for day in [4, 18] { league.reserve(league.tyke, hour_on(day, 17)) }
    expect league.figures(:move(hour_on(4, 17), hour_on(2, 18)))
      == [(1, 0, 0, false), (1, 0, 60, false), (0, 0, 0, false)]
  })
}

// The weeks of `tuesdays` that can be done.
const open_tuesdays: List<Deed> = [
  :reserve(hour_on(2, 18)), :reserve(hour_on(16, 18)), :reserve(april_on(6, 18)),
]

fn Spring.confirm(self, first: Deed, weeks: WeekCount, ticked: List<Deed>) -> Int {
  @cora.send(Server.weekly.confirm(@tyke, first, weeks, Seen.of(ticked)))
}

test "only the ticked weeks change, even if a skipped one has come free" {
  play(() => {
    league = Spring()
    league.otto.send(Server.reservations.release(league.novice, hour_on(9, 18)))
    expect league.confirm(tuesdays, 52, open_tuesdays[1..]) == 2
    expect league.tyke_hours() == [hour_on(16, 18), april_on(1, 17), april_on(6, 18)]
  })
}

test "ticks that no list could have had change nothing" {
  play(() => {
    (league, this_week) = (Spring(), open_tuesdays[0])
    for ticked in [
      List<Deed>(),
      [this_week, this_week],
      [this_week, :reserve(hour_on(16, 19))],
      [this_week, :release(april_on(1, 17))],
      open_tuesdays,  // The last is in the sixth week.
    ] {
      expect league.confirm(tuesdays, 5, ticked) fails e and e.kind is :invalid
    }

    to_next_week = Deed.move(april_on(1, 17), april_on(6, 18))
    expect league.confirm(to_next_week, 2, [to_next_week]) fails e and e.kind is :invalid
    expect league.tyke_hours() == [april_on(1, 17)]
  })
}

test "the server refuses any number of weeks but 2 to 52" {
  play(() => {
    league = Spring()
    call =
      league.cora.new_call(Server.weekly.confirm(league.tyke, tuesdays, 2, Seen.of([tuesdays])))
    for weeks in [-1, 0, 1, 53] {
      reply = Call { ..call, body: call.body.replace(`"weeks":2`, `"weeks":` + "{weeks}") }.send()
      expect reply.contains("Choose from 2 to 52 weeks.")
    }

    expect league.tyke_hours() == [april_on(1, 17)]
  })
}

fn floor_and_notes() -> List<StoredRow> { stored_rows("floor") + stored_rows("dropped") }

test "another team's coach, a parent and a scheduler get no list, and change nothing" {
  play(() => {
    league = Spring()
    (held, before) = (april_on(1, 17), floor_and_notes())
    for outsider in [league.otto, league.hill, league.admin] {
      for deed in [tuesdays, :move(held, april_on(1, 18)), :release(held)] {
        for reply in [
          outsider.post_call(Server.weekly.list(league.tyke, deed)),
          outsider.post_call(Server.weekly.confirm(league.tyke, deed, 6, Seen.of([deed]))),
        ] {
          expect (reply.status(), reply.body)
            == (403, `{"kind":"forbidden","message":"You don't coach that team."}`)
        }
      }
    }

    expect floor_and_notes() == before and not before.is_empty()
  })
}

test "nor does the coach of a team that has stopped playing" {
  play(() => {
    league = Spring()
    league.cora.send(Server.reservations.release(league.tyke, april_on(1, 17)))
    change_team(league.admin, league.tyke, team => team.is_playing = false)
    expect league.season(tuesdays) fails e and e.kind is :forbidden
    expect league.confirm(tuesdays, 6, open_tuesdays) fails e and e.kind is :forbidden
  })
}

test "of three teams that race for the same weeks, one gets all that it ticked and the rest none" {
  play(() => {
    (league, both) = (League(), tuesdays.weekly(2))
    racers = [
      (league.cora, league.hawks, both),
      (league.otto, league.otters, both),
      (league.otto, league.pines, both[1..].list()),
    ]
    replies = simulate(only: [], () => {
      tasks.map(racers, ((coach, team_id, ticked)) => {
        coach.post_call(Server.weekly.confirm(team_id, tuesdays, 2, Seen.of(ticked)))
      })
    })

    expect replies.count(reply => reply.contains(schedule_changed)) == 2
    winner = replies.find_where(reply => reply.status() == 200) else never
    expect both.map(it => league.holder(it.hour())).join(" ")
      == ["Hawks Hawks", "Otters Otters", "open Pines"][winner]
  })
}

test "a weekly change is made once and whole, even if the server crashes or its disk fails" {
  play(() => {
    (league, both) = (League(), tuesdays.weekly(2))
    same_call = league.cora.with_header("idempotency-key", "every-week")
    confirming = Server.weekly.confirm(league.hawks, tuesdays, 2, Seen.of(both))
    _ = simulate(() => same_call.post_call(confirming))
    expect league.holder(hour_on(2, 18)) == league.holder(hour_on(9, 18))
    expect same_call.send(confirming) == 2
    kill()
    start([])
    expect both.all(it => league.holder(it.hour()) == "Hawks")
  })
}
