import server/scenarios { TestClient, move_clock }
import ../share/hours { hour_on, march }
import ./account { joined, signed_in }
import ./floor
import ./helpers { run_of }
import ./leagues { League }
import ./main { play }

fn posted_hours(client: TestClient) -> List<Hour> {
  client.send(Server.floor.schedule(none)).hours.map(it => it.hour)
}

test "a pattern repeats on its weekdays, through its last day, with time to change over" {
  pattern = Pattern {
    ..run_of(2, hour_on(3, 17)),
    last_day: march(9),
    weekdays: [:tuesday, :sunday],
    changeover: 15,
  }

  expect pattern.hours() == [hour_on(7, 17), hour_on(7, 18, 15), hour_on(9, 17), hour_on(9, 18, 15)]
}

test "a pattern that makes no sense is refused at the field to change" {
  tuesday = run_of(2, hour_on(2, 22))
  expect tuesday.hours().size == 2
  expect Pattern { ..tuesday, changeover: 15 }.hours() fails e and e.field == "hours_a_day"
  expect Pattern { ..tuesday, weekdays: [:monday] }.hours() fails e and e.field == "weekdays"
  last_day = each(march(1), Date.of(9999, 12, 31) else never)
  expect Pattern { ..tuesday, last_day }.hours() fails e and e.field == "last_day"
}

test "hours that overlap posted ones are left out, and those that only touch aren't"
    with scenarios {
  play(() => {
    admin = signed_in("admin")
    _ = admin.send(Server.posting.post(run_of(1, hour_on(2, 18))))
    for start in [hour_on(2, 17, 15), hour_on(2, 18), hour_on(2, 18, 45)] {
      expect admin.send(Server.posting.post(run_of(1, start))) fails e
        and e.message == "Those hours overlap ones that are already posted."
    }

    expect admin.send(Server.posting.post(run_of(3, hour_on(2, 17))))
      == Posted { added: 2, overlapping: 1 }
    expect posted_hours(admin) == [hour_on(2, 17), hour_on(2, 18), hour_on(2, 19)]
  })
}

test "hours that have started aren't posted" with scenarios {
  play(() => {
    move_clock(13h + 30m)  // to 5:30 pm
    admin = signed_in("admin")
    expect admin.send(Server.posting.post(run_of(1, hour_on(1, 17)))) fails e
      and e.message == "Those hours have already passed."
    expect admin.send(Server.posting.post(run_of(2, hour_on(1, 17))))
      == Posted { added: 1, past: 1 }
  })
}

test "a week's schedule has its first and last hours, and none of the next week's" with scenarios {
  play(() => {
    admin = signed_in("admin")
    for hour in [hour_on(8, 6), hour_on(7, 23), hour_on(1, 6)] {
      _ = admin.send(Server.posting.post(run_of(1, hour)))
    }

    expect posted_hours(joined("ann")) == [hour_on(1, 6), hour_on(7, 23)]
  })
}

test "a member can't post hours" with scenarios {
  play(() => {
    expect joined("ann").send(Server.posting.post(run_of(1, hour_on(2, 18)))) fails e
      and e.kind is :forbidden
  })
}

test "an hour isn't taken down by a coach, once it has started, or if it was reserved unseen"
    with scenarios {
  play(() => {
    league = League()
    seen = league.admin.send(Server.floor.schedule(none)).hours[0]
    taking_down = Server.posting.take_down(Seen.of(seen), "")
    expect league.cora.send(taking_down) fails e and e.kind is :forbidden
    league.reserve(league.hawks, seen.hour)
    expect league.admin.send(taking_down) fails e and e.code == "changed_elsewhere"
    move_clock(48h)
    expect league.admin.send(taking_down) fails e and e.message == "That hour has already started."
    expect league.holder(seen.hour) == "Hawks"
  })
}
