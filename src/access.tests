import calls { Seen }
import server/access_test { Customer }
import server/scenarios { TestClient, anonymous }
import server/two_worlds
import ../share/hours { hour_on }
import ./account { joined, signed_in }
import ./adults { household_of, new_code }
import ./children { ChildDetails }
import ./every_write { change_the_floor, keep_a_household, plan_a_week }
import ./main { play }
import ./people { invited }
import ./posting { run_of }
import ./small_league { League }
import ./teams { TeamDetails }
import ./reservations
import ./households

// This fails if a user can see or change what's another's, or use what's only for staff. It finds
// each export by itself. What the whole league is meant to share is listed here.
test "each route keeps users apart" with scenarios {
  set_time_limit(5m)
  access_test.run(play, set_up_users, [
    :shared("/_calls/account/join"),
    :shared("/_calls/reset/*"),
    :shared("/_calls/teams/list"),
    :shared("/_calls/floor/schedule"),
    // It has the floor schedule in it. coaching.tests looks for leaks in the rest.
    :shared_reply("/_calls/coaching/plan"),
    :shared_table("floor"),  // Any team may take an hour that another has released.
    :shared_input("/_calls/reservations/*", "date"),
    :shared_input("/_calls/adults/accept", "code"),   // An invitation works for whoever has it.
    :shared_input("/_calls/children/*", "team_ids"),  // A parent may list any team.
  ])
}

// The test above lets a `:shared` route send anything. This one plays a scene twice, changing only
// a secret, and fails if any route then sends an outsider something different.
test "only a scheduler can tell what a member's email address is" with scenarios {
  set_time_limit(5m)
  two_worlds.run(play, worlds => {
    (league, (bo, _)) = (League(), invited("bo"))
    admin = league.admin
    _ = worlds.secretly_either(
      owner: admin,
      outsiders: [bo, league.cora, anonymous()],
      () => admin.post_call(Server.people.invite("Ann", "ann@example.com", :member)),
      () => admin.post_call(Server.people.invite("Ann", "amy@example.com", :member)),
    )

    plan_a_week(league.cora, league.hawks)
    change_the_floor(admin)
    keep_a_household(bo, league.cora, "Ann", [league.hawks])
  })
}

// List what a lower role may use after `except`, so that a route that's added later is refused too.
const only_for_admins = """
  /_calls/people/* except /_calls/people/list /_calls/people/invite /_calls/people/withdraw
  /_calls/people/set_disabled
  """

// This is called for each of two users, on one server. If the test can't make an export work, it
// prints a line to add here, and a release waits for that.
fn set_up_users(name: Str) -> Customer {
  ((user, user_id), signed_out, admin) = (invited(name), joined("old-{name}"), signed_in("admin"))
  expect signed_out.post("/_calls/sign_out", "").status() == 204
  ((clerk, _), (leaver, leaver_id)) =
    (invited("clerk-{name}", :scheduler), invited("left-{name}", :scheduler))
  team_id = coach_a_team(
    user,
    [user_id, copy leaver_id],
    day: 2 + (access_test.names.find(name) else never),
  )
  user.send(Server.households.start("{name}'s household"))
  user.send(Server.children.add(ChildDetails { name: "{name}'s child", team_ids: [team_id] }))
  share_household(user, joined("guest-{name}"))
  Customer {
    people: [user],
    staff: [copy admin, copy clerk],  // They may see every user's data.
    staff_only: [
      "/_calls/people/*", "/_calls/posting/*", "/_calls/teams/add", "/_calls/teams/update",
    ],
    refused: [(signed_out, "/_calls/account/profile"), (clerk, only_for_admins)],
    leavers: [(leaver, admin.new_call(Server.people.set_disabled(leaver_id, true)))],
  }
}

// The team's name is public, so it doesn't have the user's in it.
fn coach_a_team(coach: TestClient, coach_ids: List<Text>, day: Int) -> Text {
  admin = signed_in("admin")
  team_id = admin.send(Server.teams.add(TeamDetails { name: "Team {day}", coach_ids }))
  _ = admin.send(Server.posting.post(run_of(4, hour_on(day, 17))))
  for start in [17, 18] {
    coach.send(Server.reservations.reserve(team_id, hour_on(day, start)))
  }

  coach.send(Server.reservations.move(team_id, hour_on(day, 18), hour_on(day, 19)))
  coach.send(Server.reservations.release(team_id, hour_on(day, 19)))
  team_id
}

// The guest joins and leaves, and then joins and is removed.
fn share_household(host: TestClient, guest: TestClient) {
  guest.send(Server.adults.accept(new_code(host)))
  guest.send(Server.adults.leave(Seen.of(household_of(guest).adults)))
  guest.send(Server.adults.accept(new_code(host)))
  for adult in household_of(host).adults.filter(it => not it.is_you) {
    host.send(Server.adults.remove(adult.id))
  }
}
