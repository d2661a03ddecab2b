import tasks
import server/scenarios { Call, anonymous, kill, move_clock, start }
import ../share/hours { hour_on, march }
import ./helpers { change_team, practice_notes_of, run_of, seen_by, starts_on, whole_days }
import ./leagues { Spring, busy_spring }
import ./main { play }
import ./posting
import ./reservations

with scenarios

fn between(first: Hour, last: Hour) -> Closure {
  Closure {
    first_day: first.date,
    first_time: first.start,
    last_day: last.date,
    last_time: last.start,
  }
}

// How many hours would go, and each practice with its team's name.
fn Spring.listed(self, closure: Closure) -> (Int, List<(Hour, Text)>) {
  shown = @admin.send(Server.closing.preview(closure))
  (shown.hour_count, shown.practices.map(it => (it.hour, copy it.team.name)))
}

fn Spring.close(self, closure: Closure, reason: Reason = "") -> Closed {
  @admin.send(Server.closing.confirm(closure, seen_by(@admin, closure), reason))
}

test "a closure lists the hours that fall in it even in part, and not those that only touch it" {
  play(() => {
    league = busy_spring()
    novice = (hour_on(2, 17), Text("Novice"))
    tyke = (hour_on(2, 18), Text("Tyke"))
    expect league.listed(whole_days(1, 1)) == (0, [])
    expect league.listed(whole_days(2, 2)) == (4, [novice, tyke])
    expect league.listed(between(hour_on(2, 18), hour_on(2, 19))) == (1, [tyke])
    expect league.listed(between(hour_on(2, 18), hour_on(2, 19, 15))) == (2, [tyke])
    expect league.listed(between(hour_on(2, 17, 45), hour_on(2, 18))) == (1, [novice])
    expect league.listed(between(hour_on(4, 19, 30), hour_on(16, 20)))
      == (13, [(hour_on(9, 18), "Novice")])
    expect league.listed(whole_days(2, 15)) == (16, [novice, tyke, (hour_on(9, 18), "Novice")])
  })
}

test "an hour that has started isn't listed" {
  play(() => {
    league = busy_spring()
    move_clock(37h + 30m)  // to 5:30 pm on Tuesday
    expect league.listed(whole_days(1, 2)) == (3, [(hour_on(2, 18), "Tyke")])
  })
}

test "a closure that doesn't end after it begins, or that covers over 14 dates, is refused" {
  play(() => {
    league = busy_spring()
    seen = seen_by(league.admin, whole_days(2, 15))
    (backward, too_long) =
      ("A closure has to end after it begins.", "A closure can cover up to 14 dates.")
    for (closure, message) in [
      (between(hour_on(2, 6), hour_on(16, 6)), too_long),
      (Closure { ..whole_days(2, 2), last_day: Date.of(9999, 12, 31) else never }, too_long),
      (between(hour_on(2, 19), hour_on(2, 19)), backward),
      (between(hour_on(2, 19), hour_on(2, 18, 45)), backward),
      (whole_days(4, 2), backward),
    ] {
      expect league.listed(closure) fails e and e.message == message
      expect league.admin.send(Server.closing.confirm(closure, seen, "")) fails e
        and e.message == message
    }

    expect league.listed(whole_days(2, 15)).0 == 16
  })
}

test "closing part of an evening leaves the hours on either side" {
  play(() => {
    league = busy_spring()
    expect league.close(between(hour_on(2, 18), hour_on(2, 19, 15)))
      == Closed { hours: 2, practices: 1 }
    expect starts_on(league.hill, 2) == [17, 20]
  })
}

test "a closure goes by the arena's clock, though that changes on March 14" {
  play(() => {
    league = busy_spring()
    expect league.close(between(hour_on(4, 19, 30), hour_on(16, 20)))
      == Closed { hours: 13, practices: 1 }
    expect [2, 4, 9, 11, 16, 18].map(day => starts_on(league.hill, day))
      == [[17, 18, 19, 20], [17, 18], [], [], [20], [17, 18, 19, 20]]
    expect [1, 8, 15].map(day => practice_notes_of(league.hill, day).map(it => it.hour))
      == [[], [hour_on(9, 18)], []]
  })
}

test "a practice that starts before the confirmation arrives stops it, and then stays" {
  play(() => {
    (league, closure) = (busy_spring(), whole_days(2, 2))
    seen = seen_by(league.admin, closure)
    move_clock(37h)  // to 5 pm on Tuesday
    expect league.admin.send(Server.closing.confirm(closure, seen, "")) fails e
      and e.message == schedule_changed
    expect league.close(closure) == Closed { hours: 3, practices: 1 }
    expect starts_on(league.hill, 2) == [17]
    expect practice_notes_of(league.hill, 2).map(it => it.hour) == [hour_on(2, 18)]
  })
}

test "nothing changes if a listed practice has gone, has moved or is now another team's" {
  play(() => {
    (league, closure, hour) = (busy_spring(), whole_days(2, 2), hour_on(2, 18))
    seen = seen_by(league.admin, closure)
    if each(false, true) {
      league.cora.send(Server.reservations.move(league.tyke, hour, hour_on(each(2, 4), 19)))
    } else {
      league.cora.send(Server.reservations.release(league.tyke, hour))
      if each(false, true) { league.reserve(league.novice, hour) }
    }

    notes = practice_notes_of(league.hill, 2)
    expect league.admin.send(Server.closing.confirm(closure, seen, "")) fails e
      and e.message == schedule_changed
    expect starts_on(league.hill, 2) == [17, 18, 19, 20]
      and practice_notes_of(league.hill, 2) == notes
  })
}

test "a change in the open hours, in a team's name or on another day doesn't stop a closure" {
  play(() => {
    (league, closure) = (busy_spring(), whole_days(2, 2))
    seen = seen_by(league.admin, closure)
    _ = league.admin.send(Server.posting.clear_open(march(2), march(2)))
    _ = league.admin.send(Server.posting.post(run_of(1, hour_on(2, 23))))
    change_team(league.admin, league.tyke, team => team.name = "Tykes")
    league.reserve(league.novice, hour_on(4, 17))
    expect league.admin.send(Server.closing.confirm(closure, seen, ""))
      == Closed { hours: 3, practices: 2 }
  })
}

test "a coach, a parent and a visitor can't list a closure or confirm one" {
  play(() => {
    (league, closure) = (busy_spring(), whole_days(2, 2))
    closing =
      Server.closing.confirm(closure, seen_by(league.admin, closure), "The roof is leaking.")
    for (outsider, has_account) in [
      (league.cora, true),
      (league.hill, true),
      (anonymous(), false),
    ] {
      kind: calls.CallErrorKind = if has_account { :forbidden } else { :signed_out }
      expect outsider.send(Server.closing.preview(closure)) fails e and e.kind == kind
      expect outsider.send(closing) fails e and e.kind == kind
    }

    expect starts_on(league.hill, 2) == [17, 18, 19, 20]
      and practice_notes_of(league.hill, 2).is_empty()
  })
}

test "the server refuses a reason of 201 characters, and a time that isn't one of the quarter hours" {
  play(() => {
    (league, closure, reason) = (busy_spring(), whole_days(2, 2), "é".repeat(200))
    closing = Server.closing.confirm(closure, seen_by(league.admin, closure), reason)
    call = league.admin.new_call(closing)
    for (sent, instead) in [
      (reason, "{reason}!"),
      (":360", ":345"),
      (":360", ":361"),
      (":1440", ":1455"),
    ] {
      expect call.body.contains(sent)
      expect Call { ..call, body: call.body.replace(sent, instead) }.send().status() == 400
    }

    expect starts_on(league.hill, 2) == [17, 18, 19, 20]
    expect call.send().status() == 200
  })
}

test "if a coach reserves just as the box is closed, only one of those happens" {
  play(() => {
    (league, closure) = (busy_spring(), whole_days(2, 2))
    closing = Server.closing.confirm(closure, seen_by(league.admin, closure), "")
    replies = simulate(only: [], () => {
      tasks.map_index(2, i => match i {
        0 => league.admin.post_call(closing)
        else => league.otto.post_call(Server.reservations.reserve(league.novice, hour_on(2, 19)))
      })
    })

    is_closed = replies[0].status() == 200
    expect replies[0].contains(schedule_changed) == not is_closed
    expect replies[1].contains("no longer on the schedule") == is_closed
    expect (starts_on(league.hill, 2).size, practice_notes_of(league.hill, 2).size)
      == if is_closed { (0, 2) } else { (4, 0) }
  })
}

test "a closure is made once and whole, even if the server crashes or its disk fails" {
  play(() => {
    (league, closure) = (busy_spring(), whole_days(2, 2))
    closing = Server.closing.confirm(closure, seen_by(league.admin, closure), "")
    same_call = league.admin.with_header("idempotency-key", "the-closure")
    _ = simulate(() => same_call.post_call(closing))
    expect (starts_on(league.hill, 2).size, practice_notes_of(league.hill, 2).size) is (0, 2)
      | (4, 0)
    expect same_call.send(closing) == Closed { hours: 4, practices: 2 }
    kill()
    start([])
    expect starts_on(league.hill, 2).is_empty() and practice_notes_of(league.hill, 2).size == 2
  })
}
