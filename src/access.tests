import server/access_test { Customer }
import server/scenarios { TestClient, anonymous }
import server/two_worlds
import ../share/hours { hour_on, march }
import ./account { joined, signed_in }
import ./adults
import ./every_write { change_the_floor, keep_a_household, plan_a_week, plan_every_week }
import ./coaching
import ./family_week
import ./floor
import ./helpers { change_team, new_code, run_of }
import ./leagues { League }
import ./main { play }
import ./people { id_of, invited }
import ./posting { Pattern }
import ./roles { Role }
import ./teams { TeamDetails }
import ./reservations

// This fails if a user can see or change what's another's, or use what's only for staff. It finds
// each export by itself. What the whole league is meant to share is listed here.
test "each route keeps users apart" with scenarios {
  set_time_limit(5m)
  access_test.run(play, set_up_users, [
    :shared("/_calls/account/join"),
    :shared("/_calls/reset/*"),
    :shared("/_calls/teams/list"),
    :shared("/_calls/floor/schedule"),
    // It has the floor schedule in it. coaching.tests looks for leaks in the rest.
    :shared_reply("/_calls/coaching/plan"),
    :shared_table("floor"),  // Any team may take an hour that another has released.
    :shared_input("/_calls/reservations/*", "date"),
    :shared_input("/_calls/weekly/*", "date"),
    :shared_input("/_calls/adults/accept", "code"),   // An invitation works for whoever has it.
    :shared_input("/_calls/children/*", "team_ids"),  // A parent may list any team.
    :shared_input("/_calls/children/update", "added"),
    :shared_input("/_calls/children/update", "removed"),
    // Two households may give their own children the same name, which the test takes for an id.
    :shared_input("/_calls/children/update", "was"),
  ])
}

// The test above lets a `:shared` route send anything. This one plays a scene twice, changing only
// a secret, and fails if any route then sends an outsider something different.
test "only a scheduler can tell what a member's email address is" with scenarios {
  set_time_limit(5m)
  two_worlds.run(play, worlds => {
    (league, (bo, _)) = (League(), invited("bo"))
    admin = league.admin
    _ = worlds.secretly_either(
      owner: admin,
      outsiders: [bo, league.cora, anonymous()],
      () => admin.post_call(Server.people.invite("Ann", "ann@example.com", :member)),
      () => admin.post_call(Server.people.invite("Ann", "amy@example.com", :member)),
    )

    plan_a_week(league.cora, league.hawks)
    change_the_floor(admin)
    keep_a_household(bo, league.cora, "Ann", [league.hawks])
  })
}

// The first test can't try these. The schedule is listed as shared, and the only id that a read
// takes is a team's, which everyone knows.
test "a visitor and a coach who has been disabled see nothing, and can't reserve" with scenarios {
  play(() => {
    league = League()
    cora_id = league.admin.send(Server.teams.list())[0].coach_ids[0]
    league.admin.send(Server.people.set_disabled(cora_id, true))
    for outsider in [anonymous(), league.cora] {
      expect outsider.send(Server.floor.schedule(none)) fails e and e.kind is :signed_out
      expect outsider.send(Server.family_week.mine(none)) fails e and e.kind is :signed_out
      expect outsider.send(Server.coaching.plan(league.hawks, none)) fails e
        and e.kind is :signed_out
      expect outsider.send(Server.reservations.reserve(league.hawks, hour_on(2, 17))) fails e
        and e.kind is :signed_out
    }
  })
}

// List what a lower role may use after `except`, so that a route that's added later is refused too.
const only_for_admins = """
  /_calls/people/* except /_calls/people/list /_calls/people/invite /_calls/people/withdraw
  /_calls/people/set_disabled
  """

// This is called for each of two users, on one server. If the test can't make an export work, it
// prints a line to add here, and a release waits for that.
fn set_up_users(name: Str) -> Customer {
  ((user, user_id), signed_out, admin) = (invited(name), joined("old-{name}"), signed_in("admin"))
  expect signed_out.post("/_calls/sign_out", "").status() == 204
  ((clerk, _), (leaver, leaver_id)) =
    (invited("clerk-{name}", :scheduler), invited("left-{name}", :scheduler))
  place = access_test.names.find(name) else never

  // A team's name is public, so it doesn't have the user's in it.
  team_ids = ["Tykes", "Novice"].map(age => {
    details = TeamDetails { name: "{age} {place}" }
    admin.send(Server.teams.add([copy user_id, copy leaver_id], details))
  })

  change_team(admin, team_ids[0], team => team.allowance = 3)
  keep_a_household(user, joined("guest-{name}"), "{name}'s household", team_ids)
  leaver.send(Server.adults.accept(new_code(user)))
  manage_accounts(admin, name)
  take_floor_time(leaver, team_ids[0], monday: 1 + 7 * place)
  plan_every_week(user, team_ids[1], day: 2 + 7 * place)
  Customer {
    people: [user],
    staff: [copy admin, copy clerk],  // They may see every user's data.
    staff_only: [
      "/_calls/closing/*", "/_calls/people/*", "/_calls/posting/*", "/_calls/teams/add",
      "/_calls/teams/update",
    ],
    refused: [(signed_out, "/_calls/account/profile"), (clerk, only_for_admins)],
    leavers: [(leaver, admin.new_call(Server.people.set_disabled(leaver_id, true)))],
  }
}

// The admin lowers someone to each role, and withdraws an invitation.
fn manage_accounts(admin: TestClient, name: Str) {
  for role in Role.all {
    admin.send(Server.people.lower_role(invited("{role.name}-{name}", :admin).1, role))
  }

  admin.send(Server.people.invite("late-{name}", "late-{name}@example.com", :member))
  admin.send(Server.people.withdraw(id_of(admin, "late-{name}")))
}

// The same hours can't be posted twice, so the others have to try that first. It comes last, when
// the user has all the access that they'll get.
fn take_floor_time(coach: TestClient, team_id: Text, monday: Int) {
  all_week = Pattern { ..run_of(4, hour_on(monday, 17)), last_day: march(monday + 6) }
  _ = signed_in("admin").send(Server.posting.post(all_week))
  for start in [17, 18] {
    coach.send(Server.reservations.reserve(team_id, hour_on(monday, start)))
  }

  coach.send(Server.reservations.move(team_id, hour_on(monday, 18), hour_on(monday, 19)))
  coach.send(Server.reservations.release(team_id, hour_on(monday, 19)))
}
