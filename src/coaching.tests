import calls { Edit }
import test_tabs { css }
import server/scenarios { anonymous, becomes_true }
import server/two_worlds
import ../share/hours { hour_on }
import ./account { joined }
import ./children { ChildDetails }
import ./every_write { change_the_floor, keep_a_household, plan_a_week }
import ./helpers { change_team, household_of, parent_of }
import ./leagues { League }
import ./main { play }
import ./households
import ./adults
import ./removals

with scenarios

test "a plan has each of the team's families once, with all of their practices that week" {
  play(() => {
    league = League()
    _ = parent_of("Sky", [("Dee", league.hawks)])
    _ = parent_of("Hill", [("Ava", league.hawks), ("Ben", league.otters), ("Cy", league.hawks)])
    _ = parent_of("Oakes", [("Eli", league.otters)])
    league.reserve(league.otters, hour_on(2, 17))
    league.reserve(league.pines, hour_on(2, 18))
    league.reserve(league.hawks, hour_on(3, 17))
    league.reserve(league.hawks, hour_on(9, 17))

    plan = league.cora.send(Server.coaching.plan(league.hawks, none))
    expect plan.reservations.map(it => it.hour) == [hour_on(3, 17)]
    families = plan.families
    expect families.map(it => it.name) == ["Hill", "Sky"]
    expect families[0].players.map(it => it.name) == ["Ava", "Cy"]
    expect families[0].practices == [hour_on(2, 17), hour_on(3, 17)]
    expect families[1].practices == [hour_on(3, 17)]
  })
}

test "only its own coach sees a team's plan" {
  play(() => {
    league = League()
    for outsider in [parent_of("Hill", [("Ava", league.hawks)]), league.otto, league.admin] {
      expect outsider.send(Server.coaching.plan(league.hawks, none)) fails e
        and e.kind is :forbidden
    }
  })
}

test "a coach stops seeing a team's families when it stops playing, until it starts again"
    with test_tabs {
  play(() => {
    league = League()
    _ = parent_of("Hill", [("Ava", league.hawks), ("Ben", league.otters)])
    league.reserve(league.otters, hour_on(2, 17))
    (tab, planning) =
      (league.cora.open_tab("/coach/{league.hawks}"), Server.coaching.plan(league.hawks, none))
    expect tab.is_visible("Ava")

    change_team(league.admin, league.hawks, team => team.is_playing = false)
    expect league.cora.send(planning) fails e and e.kind is :forbidden
    expect becomes_true(5s, () => tab.is_visible("Your team isn't playing this season."))
    expect not tab.is_visible("Ava")

    change_team(league.admin, league.hawks, team => team.is_playing = true)
    expect league.cora.send(planning).families.map(it => it.name) == ["Hill"]
  })
}

test "a child's name is hidden from their sister's coach, the admin and their teammates' parents" {
  set_time_limit(5m)
  two_worlds.run(play, worlds => {
    league = League()
    hill = parent_of("Hill", [("Ava", league.hawks)])
    sky = parent_of("Sky", [("Dee", league.otters)])
    ben = ChildDetails { name: "Ben", team_ids: [league.otters] }
    _ = worlds.secretly_either(
      owner: hill,
      outsiders: [league.cora, league.admin, sky, anonymous()],
      () => hill.post_call(Server.children.add(ben)),
      () => hill.post_call(Server.children.add(ChildDetails { ..ben, name: "Aaron" })),
    )

    plan_a_week(league.cora, league.hawks)
    change_the_floor(league.admin)
    keep_a_household(league.cora, league.admin, "Hill", [league.otters])
  })
}

test "a coach can't tell which other team a stranger's child is on" {
  set_time_limit(5m)
  two_worlds.run(play, worlds => {
    (league, hill, guest) = (League(), parent_of("Hill", []), joined("guest"))
    league.reserve(league.otters, hour_on(2, 17))
    _ = worlds.secretly(owner: hill, outsiders: [league.cora, guest], () => {
      hill.post_call(Server.children.add(ChildDetails { name: "Ben", team_ids: [league.otters] }))
    })

    plan_a_week(league.cora, league.hawks)
    keep_a_household(league.cora, guest, "Hill", [league.otters])
  })
}

test "a coach takes a child off their own team, and off no other" with test_tabs {
  play(() => {
    league = League()
    hill = parent_of("Hill", [("Ben", league.otters)])
    hill.send(Server.children.add(ChildDetails {
      name: "Ava",
      team_ids: [league.hawks, league.otters],
    }))

    ben = (hill.send(Server.households.mine()) else never).children[0]
    expect league.cora.send(Server.coaching.remove_player(league.otters, ben.id)) fails e
      and e.kind is :forbidden
    expect league.cora.send(Server.coaching.remove_player(league.hawks, ben.id)) fails e
      and e.kind is :not_found

    tab = league.cora.open_tab("/coach/{league.hawks}")
    expect tab.texts(css(".roster div > *")) == ["Ava", "Hill"]
    tab.click("Take off Ava (Hill)")
    tab.click("Take them off")
    expect tab.is_visible("No parent has listed a child on this team yet.")
    expect hill.open_tab("/household").texts(css(".children .team")) == ["Otters", "Otters"]
  })
}

test "a household's name is hidden from other teams' coaches, the admin and other parents" {
  set_time_limit(5m)
  two_worlds.run(play, worlds => {
    league = League()
    hill = parent_of("Hill", [("Ben", league.otters)])
    sky = parent_of("Sky", [("Dee", league.otters)])
    _ = worlds.secretly_either(
      owner: hill,
      outsiders: [league.cora, league.admin, sky],
      () => hill.post_call(Server.households.rename(Edit.of("Hill", "Oakes"))),
      () => hill.post_call(Server.households.rename(Edit.of("Hill", "Thomas"))),
    )

    plan_a_week(league.cora, league.hawks)
    change_the_floor(league.admin)
    keep_a_household(league.cora, league.admin, "Oakes", [league.otters])
  })
}

test "a household's own coach can't tell that it has an invitation open" {
  set_time_limit(5m)

  // The test would hand the guest the real code, which is meant to work. So they try a wrong one.
  two_worlds.run(play, except: ["POST /_calls/adults/accept"], worlds => {
    (league, guest) = (League(), joined("guest"))
    hill = parent_of("Hill", [("Ava", league.hawks)])
    _ = worlds.secretly(
      owner: hill,
      outsiders: [league.cora, guest],
      () => hill.post_call(Server.adults.invite()),
    )

    plan_a_week(league.cora, league.hawks)
    expect guest.send(Server.adults.accept("a-guess")) fails e and e.kind is :not_found
    keep_a_household(league.cora, guest, "Hill", [league.hawks])
  })
}

test "nobody outside a household can tell whether it still has a note that its child was taken off" {
  set_time_limit(5m)
  two_worlds.run(play, worlds => {
    league = League()
    hill = parent_of("Hill", [("Ava", league.hawks), ("Ben", league.hawks)])
    ava_id = household_of(hill).children[0].id
    league.cora.send(Server.coaching.remove_player(league.hawks, ava_id))
    _ = worlds.secretly(
      owner: hill,
      outsiders: [league.cora, league.admin],
      () => hill.post_call(Server.removals.dismiss(ava_id, league.hawks)),
    )

    plan_a_week(league.cora, league.hawks)
    change_the_floor(league.admin)
    keep_a_household(league.cora, league.admin, "Hill", [league.hawks])
  })
}
