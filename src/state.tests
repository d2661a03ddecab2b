// These tests break each rule on purpose. The mutations never do, so nothing else would notice if
// one were weakened or removed.
import ../share/hours { hour_on, march }

// Cora coaches the Hawks and Otto the Otters, who may each have two hours a week. It's Tuesday
// morning. There's an hour at 6 pm on each of March's first eight days, and the Hawks have
// Sunday's, on the 7th. Ann's household has Ava, who is on both teams, and Bo's has an open
// invitation. Neither has a founder. Mia started the Oakes household, and Jo has joined it. Otto
// also coached the Pines, who took Ava off and have stopped playing. The Otters have released
// Friday's hour.
fn sample_state() -> State {
  var db = State {}
  db.teams.insert("hawks", team_coached_by("cora"))
  db.teams.insert("otters", team_coached_by("otto"))
  db.teams.insert("pines", Team { ..team_coached_by("otto"), is_playing: false })
  for day in 1..=8 { db.floor.insert(hour_on(day, 18), Posting {}) }
  give(edit db, "hawks", 7)
  db.practice_notes.insert(("otters", hour_on(5, 18)), :released)
  for (user_id, id) in [("ann", "hill"), ("bo", "sky")] {
    db.households.put(id, Household { name: "A household" })
    db.adults.put(user_id, id)
  }

  start_household(edit db, "mia", "oakes")
  db.adults.put("jo", "oakes")
  invitation = Invitation { code: "come-in", expires: march(3).start_of_day() }
  _ = db.households.update("sky", household => household.invitation = invitation)
  db.children.insert("ava", ava_on(["hawks", "otters"], removed_from: ["pines"]))
  db
}

fn start_household(edit db: State, user_id: Str, id: Str) {
  db.households.put(id, Household { name: "A household", founder_id: user_id })
  db.adults.put(user_id, id)
}

fn set_founder(edit db: State, id: Str, user_id: Text?) {
  _ = db.households.update(id, household => household.founder_id = user_id)
}

fn child_in(household_id: Str, team_ids: List<Text>, name: ChildName = "Ava") -> Child {
  Child { household_id, name: Private(household_id, name), team_ids }
}

fn give(edit db: State, team_id: Str, day: Int) {
  db.floor.put(hour_on(day, 18), Posting { team_id })
}

fn team_coached_by(coach_id: Str) -> Team {
  Team { name: "A team", color: :red, allowance: 2, coach_ids: [Text(coach_id)] }
}

// Whether the rules let this user make this edit to the sample. Sam is the only scheduler.
fn is_allowed(user_id: Str, make_edit: fn(edit State), day: Int = 2) -> Bool {
  before = sample_state()
  role = if user_id == "sam" { Role.scheduler } else { Role.member }
  var after = copy before
  var tx = saved_state.fake_tx(user_id, march(day).start_of_day() + 14h, role.rank())
  make_edit(edit after)
  saved_state.run_rules(before, after, edit tx)
  tx.broken_rule is none
}

test "only a scheduler can set someone else's name" {
  expect is_allowed(each("ann", "sam"), db => db.names.put("ann", "Ann"))
  expect not is_allowed("bo", db => db.names.put("ann", "Ann"))
}

test "only a scheduler sets up a team, and none is ever removed" {
  id = each("hawks", "another")
  expect is_allowed("sam", db => db.teams.put(id, team_coached_by("bo")))
  expect not is_allowed(each("bo", "cora"), db => db.teams.put(id, team_coached_by("bo")))
  expect not is_allowed("sam", db => db.teams.remove("hawks"))
}

test "only a scheduler posts an hour or takes one down" {
  user_id = each("sam", "cora")
  expect is_allowed(user_id, db => db.floor.put(hour_on(2, 19), Posting {})) == (user_id == "sam")
  expect is_allowed(user_id, db => db.floor.remove(hour_on(2, 18))) == (user_id == "sam")
}

test "an hour that has started never changes" {
  expect not is_allowed("sam", db => db.floor.put(hour_on(1, 19), Posting {}))
  expect not is_allowed("sam", db => db.floor.remove(hour_on(1, 18)))
  expect not is_allowed("cora", db => give(edit db, "hawks", 1))
}

test "no two posted hours overlap" {
  hour = hour_on(2, each(17, 18), each(15, 30, 45))
  expect not is_allowed("sam", db => db.floor.put(hour, Posting {}))
}

test "an hour goes to a team only if it's open, and only by that team's coach" {
  expect is_allowed("otto", db => give(edit db, "otters", 2))
  expect not is_allowed(each("cora", "sam"), db => give(edit db, "otters", 2))
  expect not is_allowed(each("cora", "otto"), db => give(edit db, "otters", 7))
  expect not is_allowed("otto", db => give(edit db, "otters", 9))
}

test "only a team's own coach releases its hour" {
  user_id = each("cora", "otto", "sam")
  may_release = is_allowed(user_id, db => {
    db.floor.put(hour_on(7, 18), Posting {})
    db.practice_notes.put(("hawks", hour_on(7, 18)), :released)
  })

  expect may_release == (user_id == "cora")
}

test "no team loses an hour without a practice note for its families" {
  expect not is_allowed("cora", db => db.floor.put(hour_on(7, 18), Posting {}))
  expect not is_allowed("sam", db => db.floor.remove(hour_on(7, 18)))
}

test "a practice note is only removed when its team has the hour again" {
  day = each(4, 5)
  may_remove = is_allowed("otto", db => {
    give(edit db, "otters", day)
    db.practice_notes.remove(("otters", hour_on(5, 18)))
  })

  expect may_remove == (day == 5)
}

test "only a team's coach or a scheduler changes its practice notes" {
  (user_id, hour) = (each("otto", "sam", "cora", "ann"), hour_on(each(4, 5), 18))
  may_write = is_allowed(user_id, db => db.practice_notes.put(("otters", hour), :canceled("Snow.")))
  expect may_write == (user_id == "otto" or user_id == "sam")
}

test "no practice note says that a practice is off when it's on" {
  expect not is_allowed("otto", db => give(edit db, "otters", 5))
  expect not is_allowed(
    each("cora", "sam"),
    db => db.practice_notes.put(("hawks", hour_on(7, 18)), :released),
  )
}

test "no team reserves more than its allowance in a week" {
  expect is_allowed("cora", db => {
    for day in [2, 8] { give(edit db, "hawks", day) }
  })

  expect not is_allowed("cora", db => {
    for day in [2, 3] { give(edit db, "hawks", day) }
  })
}

test "a team stops playing only if it has no practice ahead" {
  id = each("hawks", "otters")
  may_stop = is_allowed("sam", db => { _ = db.teams.update(id, team => team.is_playing = false) })
  expect may_stop == (id == "otters")
}

test "an hour goes only to a team that's playing" {
  id = each("otters", "pines")
  expect is_allowed("otto", db => give(edit db, id, 2)) == (id == "otters")
}

test "only a household's adults change it" {
  user_id = each("ann", "bo", "sam")
  expect is_allowed(user_id, db => db.households.put("hill", Household { name: "New" }))
    == (user_id == "ann")
}

test "a scheduler or the server may end a disabled adult's invitation, and change nothing else" {
  (user_id, is_disabled, name) =
    (each("sam", "", "ann"), each(true, false), each("A household", "New"))
  role = if user_id == "sam" { Role.scheduler } else { Role.member }
  var tx = saved_state.fake_tx(user_id, march(2).start_of_day(), role.rank())
  cy = members.add_account(edit tx, "cy", members.no_password(), database)
  if is_disabled {
    members.disable(edit tx, cy.id, members.allowed_by_app(), database)
  }

  var before = sample_state()
  before.adults.put(cy.id, "sky")
  var after = copy before
  after.households.put("sky", Household { name })
  saved_state.run_rules(before, after, edit tx)
  expect (tx.broken_rule is none) == (user_id != "ann" and is_disabled and name != "New")
}

test "nobody gets into someone else's household" {
  expect is_allowed("cy", db => start_household(edit db, "cy", "new"))
  expect not is_allowed("sam", db => start_household(edit db, "cy", "new"))
  expect not is_allowed(each("cy", "ann"), db => db.adults.put("cy", "hill"))
}

test "an adult joins a household by using up its invitation, and only it can remove them" {
  expect not is_allowed("cy", db => db.adults.put("cy", "sky"))
  expect is_allowed("cy", db => {
    db.adults.put("cy", "sky")
    _ = db.households.update("sky", household => household.invitation = none)
  })

  user_id = each("bo", "ann", "sam")
  may_remove = is_allowed(user_id, db => {
    db.adults.remove("bo")
    _ = db.households.update("sky", household => household.invitation = none)
  })

  expect may_remove == (user_id == "bo")
  expect is_allowed(user_id, db => db.adults.remove("ann")) == (user_id == "ann")
}

test "an invitation that has expired lets nobody in" {
  day = each(2, 3)
  may_join = is_allowed("cy", day: day, db => {
    db.adults.put("cy", "sky")
    _ = db.households.update("sky", household => household.invitation = none)
  })

  expect may_join == (day == 2)
}

test "an invitation lasts no more than a week" {
  extra = each(0s, 1s)
  invitation = Invitation { code: "welcome", expires: march(9).start_of_day() + 14h + extra }
  expect is_allowed("ann", db => db.households.put("hill", Household { name: "Hill", invitation }))
    == (extra == 0s)
}

test "a household's invitation ends when an adult leaves or is removed" {
  user_id = each("ann", "bo")
  expect is_allowed(user_id, db => db.adults.remove(user_id)) == (user_id == "ann")
}

test "whoever starts a household is its founder until they leave, and nobody is after that" {
  founder_id = each(none, some("cy"), some("jo")).map(id => Text(id))
  may_start = is_allowed("cy", db => {
    start_household(edit db, "cy", "new")
    set_founder(edit db, "new", founder_id)
  })

  expect may_start == (founder_id == "cy")
  expect not is_allowed(each("mia", "jo"), db => set_founder(edit db, "oakes", founder_id))
  expect not is_allowed("jo", db => db.households.remove("oakes"))
  expect not is_allowed("ann", db => set_founder(edit db, "hill", "ann"))
}

test "a founder goes only by their own choice, and is then no longer the founder" {
  user_id = each("mia", "jo", "sam")
  may_remove = is_allowed(user_id, db => {
    db.adults.remove("mia")
    set_founder(edit db, "oakes", none)
  })

  expect may_remove == (user_id == "mia")
  expect not is_allowed(user_id, db => db.adults.remove("mia"))
  expect is_allowed("mia", db => db.adults.remove("jo"))
}

test "only a household's adults change its children" {
  user_id = each("ann", "bo", "cora", "sam")
  expect is_allowed(user_id, db => db.children.remove("ava")) == (user_id == "ann")
  expect is_allowed(user_id, db => db.children.put("ben", child_in("hill", [])))
    == (user_id == "ann")
  expect not is_allowed(user_id, db => db.children.put("ava", child_in("sky", [])))
}

fn ava_on(team_ids: List<Text>, removed_from: List<Text>) -> Child {
  Child { ..child_in("hill", team_ids), removed_from }
}

test "a coach may take a child off their own team, and change nothing else" {
  taken_off = ava_on(["otters"], removed_from: ["pines", "hawks"])
  expect is_allowed("cora", db => db.children.put("ava", taken_off))
  changed = each(
    ava_on(["hawks"], removed_from: ["pines", "otters"]),
    ava_on([], removed_from: ["pines", "hawks", "otters"]),
    Child { ..taken_off, name: Private("hill", "Eve") },
  )
  expect not is_allowed("cora", db => db.children.put("ava", changed))
}

test "no outsider takes a child off a team without a removal note, or takes one away" {
  user_id = each("ann", "cora", "otto", "sam")
  changed = each(ava_on(["otters"], ["pines"]), ava_on(["hawks", "otters"], []))
  expect is_allowed(user_id, db => db.children.put("ava", changed)) == (user_id == "ann")
}

test "a removal note is only added as its coach takes the child off, and goes if they're back on" {
  expect is_allowed("ann", db => db.children.put("ava", ava_on(["pines"], [])))
  changed = each(ava_on(["otters"], ["hawks"]), ava_on(["pines"], ["pines"]))
  expect not is_allowed("ann", db => db.children.put(each("ava", "ben"), changed))
}

type DayOffset = Int where 0 <= it < 21

// These three weeks have New Year's Day in them. Each call also tries `postings_in`'s tested claim.
test "a week's postings are those from its Monday to its Sunday, in order" (
  posted: List<(DayOffset, Start)>,
  asked: DayOffset,
) {
  days = (Date.of(2027, 12, 20) else never).through(Date.of(2028, 1, 9) else never)
  var db = State {}, expected = List<Hour>()
  for (day, start) in posted {
    hour = Hour { date: days[day], start }
    db.floor.put(hour, Posting {})
    if day / 7 == asked / 7 and not expected.has(hour) { expected.push(hour) }
  }

  expect db.postings_in(Week(days[asked], today: march(1))).map(row => row.0) == expected.sorted()
}
