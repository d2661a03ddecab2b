// A leak test makes up its own writes, but can't find those whose arguments have to agree with each
// other or with what's saved. Its scene has the outsiders send these, once the secret is there.
import calls { Edit, Seen }
import server/scenarios { TestClient }
import ../share/deeds { Deed }
import ../share/hours { hour_on }
import ./adults
import ./children { ChildDetails }
import ./closing
import ./floor
import ./helpers { household_of, new_code, run_of, seen_by, whole_days }
import ./households
import ./posting
import ./reservations
import ./weekly

// The host starts a household with a child on these teams, and renames it. The guest joins and
// leaves, and then joins and is removed.
pub fn keep_a_household(host: TestClient, guest: TestClient, name: Str, team_ids: List<Text>) {
  host.send(Server.households.start("{name}'s home"))
  _ = host.send(Server.households.rename(Edit.of(household_of(host).name, "{name}")))
  host.send(Server.children.add(ChildDetails { name: "{name}'s child", team_ids }))
  guest.send(Server.adults.accept(new_code(host)))
  guest.send(Server.adults.leave(Seen.of(household_of(guest).adults)))
  guest.send(Server.adults.accept(new_code(host)))
  for adult in household_of(host).adults.filter(it => not it.is_you) {
    host.send(Server.adults.remove(adult.id))
  }

  _ = new_code(host)
  host.send(Server.adults.withdraw_invitation())
}

// A coach in the small league uses up their allowance on Tuesday, and moves and releases a
// practice. Each call is then sent again and refused, since a refusal can leak too.
pub fn plan_a_week(coach: TestClient, team_id: Text) {
  plan_every_week(coach, team_id, 2)
  for call in [
    Server.reservations.reserve(team_id, hour_on(2, 18)),
    Server.reservations.reserve(team_id, hour_on(2, 19)),
    Server.reservations.move(team_id, hour_on(2, 19), hour_on(2, 20)),
    Server.reservations.release(team_id, hour_on(2, 20)),
    Server.reservations.reserve(team_id, hour_on(2, 19)),
  ] {
    coach.send(call)
    expect coach.send(call) fails e and e.kind is :invalid
  }

  expect coach.send(Server.reservations.reserve(team_id, hour_on(2, 20))) fails e
    and e.message.contains("allowance")
}

// A coach reserves, moves and releases a practice every week, with just this day of March ticked.
// Each is then confirmed again and refused.
pub fn plan_every_week(coach: TestClient, team_id: Text, day: Int) {
  (first, second) = (hour_on(day, 19), hour_on(day, 20))
  for deed in [Deed.reserve(first), :move(first, second), :release(second)] {
    _ = coach.send(Server.weekly.list(team_id, deed))
    confirming = Server.weekly.confirm(team_id, deed, 2, Seen.of([deed]))
    expect coach.send(confirming) == 1
    expect coach.send(confirming) fails e and e.kind is :invalid
  }
}

// A scheduler posts Friday evening and takes an hour of it down, and is refused each a second time.
// They then close the box on Friday, and are refused on Tuesday, whose practices they haven't seen.
pub fn change_the_floor(scheduler: TestClient) {
  friday = Server.posting.post(run_of(2, hour_on(5, 17)))
  _ = scheduler.send(friday)
  expect scheduler.send(friday) fails e and e.kind is :invalid
  last = scheduler.send(Server.floor.schedule(none)).hours.last() else never
  taking_down = Server.posting.take_down(Seen.of(last), "The roof is leaking.")
  scheduler.send(taking_down)
  expect scheduler.send(taking_down) fails e and e.kind is :invalid
  seen = seen_by(scheduler, whole_days(5, 5))
  expect scheduler.send(Server.closing.confirm(whole_days(5, 5), seen, "A storm.")).hours == 1
  expect scheduler.send(Server.closing.confirm(whole_days(2, 2), seen, "A storm.")) fails e
    and e.code == "changed_elsewhere"
}
