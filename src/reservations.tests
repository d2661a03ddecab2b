import calls { Edit, Seen }
import tasks
import test_tabs { css }
import server/scenarios { kill, move_clock, start }
import ../share/hours { hour_on }
import ../share/list_edit { ListEdit }
import ./helpers { change_coaches, change_team, run_of }
import ./leagues { League }
import ./main { play }
import ./floor
import ./posting
import ./teams { TeamDetails }
import ./weekly

with scenarios

test "an hour that one team has goes to another only once it's released" {
  play(() => {
    (league, hour) = (League(), hour_on(2, 18))
    league.reserve(league.hawks, hour)
    expect league.reserve(league.otters, hour) fails e
      and e.message == "That hour has gone to Hawks."
    releasing = Server.reservations.release(league.hawks, hour)
    league.cora.send(releasing)
    league.reserve(league.otters, hour)

    // Cora's other device still shows the hour as hers.
    expect league.cora.send(releasing) fails e and e.message == "Your team no longer has that hour."
    expect league.holder(hour) == "Otters"
  })
}

test "another team's coach, a scheduler and a former coach can't act for a team" {
  play(() => {
    (league, held, open) = (League(), hour_on(2, 18), hour_on(2, 19))
    league.reserve(league.hawks, held)
    removed = league.admin.send(Server.teams.list())[0].coach_ids
    change_coaches(league.admin, league.hawks, ListEdit { removed })
    for outsider in [league.otto, league.admin, league.cora] {
      for call in [
        Server.reservations.reserve(league.hawks, open),
        Server.reservations.release(league.hawks, held),
        Server.reservations.move(league.hawks, held, open),
      ] {
        expect outsider.send(call) fails e and e.message == "You don't coach that team."
      }
    }

    expect league.otto.send(Server.reservations.move(league.otters, held, open)) fails e
      and e.kind is :invalid
    expect league.holder(held) == "Hawks" and league.holder(open) == "open"
  })
}

test "each team has its own allowance for each week, and a practice that's over still counts" {
  play(() => {
    league = League()
    for hour in [hour_on(2, 17), hour_on(3, 17), hour_on(9, 17)] {
      league.reserve(league.otters, hour)
    }

    move_clock(48h)
    expect league.reserve(league.otters, hour_on(4, 17)) fails e
      and e.message == "Your team has used its allowance of 2 hours for that week."
    league.reserve(league.pines, hour_on(4, 17))
    league.otto.send(Server.reservations.release(league.otters, hour_on(3, 17)))
    league.reserve(league.otters, hour_on(4, 18))
  })
}

test "an allowance runs from Monday's first hour to Sunday's last" {
  play(() => {
    league = League()
    for hour in [hour_on(7, 23), hour_on(8, 6), hour_on(15, 6), hour_on(14, 23)] {
      _ = league.admin.send(Server.posting.post(run_of(1, hour)))
      league.reserve(league.hawks, hour)
    }

    expect league.reserve(league.hawks, hour_on(10, 17)) fails e and e.message.contains("allowance")
    league.reserve(league.hawks, hour_on(2, 17))
    expect league.reserve(league.hawks, hour_on(3, 17)) fails e and e.message.contains("allowance")
  })
}

test "a practice that the league cancels no longer counts toward the allowance" {
  play(() => {
    league = League()
    for day in [2, 3] { league.reserve(league.hawks, hour_on(day, 17)) }
    seen = league.admin.send(Server.floor.schedule(none)).hours[0]
    league.admin.send(Server.posting.take_down(Seen.of(seen), ""))
    league.reserve(league.hawks, hour_on(4, 17))
    expect league.holder(hour_on(4, 17)) == "Hawks"
  })
}

test "a team whose allowance is lowered keeps its hours, and may move them" {
  play(() => {
    league = League()
    league.reserve(league.hawks, hour_on(2, 17))
    change_team(league.admin, league.hawks, team => team.allowance = 0)
    league.cora.send(Server.reservations.move(league.hawks, hour_on(2, 17), hour_on(3, 17)))
    expect league.holder(hour_on(2, 17)) == "open" and league.holder(hour_on(3, 17)) == "Hawks"
    expect league.reserve(league.hawks, hour_on(4, 17)) fails e and e.message.contains("allowance")
  })
}

test "a move to an hour that's taken, isn't posted or is in another week changes nothing" {
  play(() => {
    (league, from) = (League(), hour_on(2, 17))
    league.reserve(league.hawks, from)
    league.reserve(league.otters, hour_on(3, 17))
    for to in [from, hour_on(3, 17), hour_on(5, 17), hour_on(9, 17)] {
      expect league.cora.send(Server.reservations.move(league.hawks, from, to)) fails e
        and e.kind is :invalid
    }

    expect league.holder(from) == "Hawks"
  })
}

test "an hour that has started can't be reserved, released or moved" {
  play(() => {
    league = League()
    for hour in [hour_on(2, 17), hour_on(3, 17)] { league.reserve(league.hawks, hour) }
    move_clock(38h + 1m)  // to 6:01 pm on Tuesday
    for call in [
      Server.reservations.reserve(league.hawks, hour_on(2, 18)),
      Server.reservations.release(league.hawks, hour_on(2, 17)),
      Server.reservations.move(league.hawks, hour_on(2, 17), hour_on(2, 19)),
      Server.reservations.move(league.hawks, hour_on(3, 17), hour_on(2, 18)),
    ] {
      expect league.cora.send(call) fails e and e.message == "That hour has already started."
    }
  })
}

test "a team has to give up its hours before it stops playing, and then can't take more" {
  play(() => {
    (league, hour) = (League(), hour_on(9, 17))
    league.reserve(league.hawks, hour)
    expect change_team(league.admin, league.hawks, team => team.is_playing = false) fails e
      and e.message.starts_with("This team still has practices coming up.")
    league.cora.send(Server.reservations.release(league.hawks, hour))
    change_team(league.admin, league.hawks, team => team.is_playing = false)
    expect league.reserve(league.hawks, hour) fails e
      and e.message == "Your team isn't playing this season."
  })
}

test "a team that has stopped is forbidden its list, and is told of a missing hour first"
    with test_tabs {
  play(() => {
    (league, tuesday) = (League(), hour_on(2, 18))
    change_team(league.admin, league.hawks, team => team.is_playing = false)
    expect league.admin.open_tab("/teams").texts(css("tbody tr:nth-of-type(1) td"))
      == ["Hawks", "cora", "Not playing", "Edit"]
    expect league.cora.send(Server.weekly.list(league.hawks, :reserve(tuesday))) fails e
      and (e.kind, e.message) == (:forbidden, "Your team isn't playing this season.")
    expect league.reserve(league.hawks, tuesday) fails e
      and (e.kind, e.message) == (:invalid, "Your team isn't playing this season.")
    expect league.reserve(league.hawks, hour_on(5, 18)) fails e
      and (e.kind, e.message) == (:invalid, "That hour is no longer on the schedule.")
  })
}

test "a team whose practices have all started can stop playing, and start again" {
  play(() => {
    league = League()
    league.reserve(league.hawks, hour_on(2, 18))
    league.reserve(league.otters, hour_on(3, 18))
    move_clock(38h + 1m)  // to 6:01 pm on Tuesday
    change_team(league.admin, league.hawks, team => team.is_playing = false)
    change_team(league.admin, league.hawks, team => team.is_playing = true)
    league.reserve(league.hawks, hour_on(3, 17))
    expect league.holder(hour_on(2, 18)) == "Hawks" and league.holder(hour_on(3, 17)) == "Hawks"
  })
}

test "if a team is stopped just as its coach reserves, only one of those happens" {
  play(() => {
    (league, hour) = (League(), hour_on(2, 18))
    hawks = league.admin.send(Server.teams.list())[0].details
    stopping = Edit.of(hawks, TeamDetails { ..hawks, is_playing: false })
    replies = simulate(only: [], () => {
      tasks.map_index(2, i => match i {
        0 => league.admin.post_call(Server.teams.update(league.hawks, ListEdit {}, stopping))
        else => league.cora.post_call(Server.reservations.reserve(league.hawks, hour))
      })
    })

    is_playing = league.admin.send(Server.teams.list())[0].details.is_playing
    expect league.holder(hour) == if is_playing { "Hawks" } else { "open" }
    expect replies[0].contains("still has practices coming up") == is_playing
    expect replies[1].contains("playing this season") == not is_playing
  })
}

test "of three teams that race for an hour, just one gets it" {
  play(() => {
    (league, hour) = (League(), hour_on(2, 18))
    racers = [
      (league.cora, league.hawks),
      (league.otto, league.otters),
      (league.otto, league.pines),
    ]
    replies = simulate(only: [], () => {
      tasks.map_index(3, i => racers[i].0.post_call(Server.reservations.reserve(racers[i].1, hour)))
    })

    expect replies.count(reply => reply.status() == 200) == 1
    expect replies.count(reply => reply.contains("has gone to {league.holder(hour)}")) == 2
  })
}

test "four reservations at once can't take a team past its allowance" {
  play(() => {
    league = League()
    replies = simulate(only: [], () => {
      tasks.map_index(
        4,
        i => league.cora.post_call(Server.reservations.reserve(league.hawks, hour_on(2, 17 + i))),
      )
    })

    expect replies.count(reply => reply.status() == 200) == 2
    expect replies.count(reply => reply.contains("has used its allowance")) == 2
  })
}

test "a move is made once and whole, even if the server crashes or its disk fails" {
  play(() => {
    (league, from, to) = (League(), hour_on(2, 17), hour_on(3, 17))
    league.reserve(league.hawks, from)
    same_call = league.cora.with_header("idempotency-key", "the-move")
    moving = Server.reservations.move(league.hawks, from, to)
    _ = simulate(() => same_call.post_call(moving))
    expect [from, to].count(hour => league.holder(hour) == "Hawks") == 1
    same_call.send(moving)
    kill()
    start([])
    expect league.holder(from) == "open" and league.holder(to) == "Hawks"
  })
}
