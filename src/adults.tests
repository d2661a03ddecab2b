import tasks
import test_tabs { css, in_row, open_tab }
import server/members
import server/saved_state
import server/scenarios { TestClient, move_clock, start }
import ./account { join_by_form, joined, signed_in }
import ./coaching
import ./helpers { guest_of, household_of, new_code, parent_of }
import ./households
import ./leagues { League }
import ./main { play, play_with }
import ./people { invited }

with scenarios

fn own_id(adult: TestClient) -> Text {
  (household_of(adult).adults.first_where(it => it.is_you) else never).id
}

test "a grandmother follows a link, makes an account, and shares the household" with test_tabs {
  play(() => {
    tab = parent_of("Hill", [("Ava", League().hawks)]).open_tab("/household")
    tab.click("Invite an adult")
    tab.click("Copy link")
    link = tab.copied() else ""
    expect link.starts_with("http")

    grandmother = open_tab("/{link.cut_last('/').1 else ""}", browser: "phone")
    join_by_form(grandmother, "tota")
    grandmother.click("Join the household")
    expect grandmother.texts(css(".list strong")).sorted() == ["Ava", "hill", "tota"]
    grandmother.click("Leave")
    grandmother.click("Yes, leave")
    expect grandmother.is_visible("Start a household") and tab.is_visible("Ava")
  })
}

test "of two people who use one link at once, just one gets in" {
  play(() => {
    code = new_code(parent_of("Hill", []))
    guests = [joined("bo"), joined("cy")]
    replies = simulate(
      only: [],
      () => tasks.map_index(2, i => guests[i].post_call(Server.adults.accept(code))),
    )
    expect replies.count(reply => reply.status() == 200) == 1
    expect replies.count(reply => reply.contains("Ask for a new one.")) == 1
  })
}

test "a link still works just before it's a week old" {
  play(() => {
    (hill, bo) = (parent_of("Hill", []), joined("bo"))
    code = new_code(hill)
    move_clock(24h * 7 - 1m)
    bo.send(Server.adults.accept(code))
    expect household_of(bo).name == "Hill"
  })
}

test "a link stops working when it's replaced, withdrawn or a week old" {
  play(() => {
    (hill, bo) = (parent_of("Hill", []), joined("bo"))
    code = new_code(hill)
    match each("replaced", "withdrawn", "expired") {
      "replaced" => hill.send(Server.adults.invite())
      "withdrawn" => hill.send(Server.adults.withdraw_invitation())
      else => move_clock(24h * 7 + 1m)
    }

    expect bo.send(Server.adults.accept(code)) fails e and e.kind is :not_found
    expect household_of(hill).invitation_code != code
  })
}

test "only a household removes its adult, who then can't come back by a link that they made" {
  play(() => {
    (hill, sky, bo) = (parent_of("Hill", []), parent_of("Sky", []), joined("bo"))
    bo.send(Server.adults.accept(new_code(hill)))
    accepting = Server.adults.accept(new_code(bo))
    expect sky.send(accepting) fails e
      and e.message
        == "You already belong to a household. To join another, leave it first, and then open this link again."

    removing = Server.adults.remove(own_id(bo))
    expect sky.send(removing) fails e and e.kind is :not_found
    hill.send(removing)
    expect bo.send(accepting) fails e and e.kind is :not_found
    expect bo.send(Server.households.mine()) is none
  })
}

test "whoever starts a household can't be removed by the adults who join it" with test_tabs {
  play(() => {
    mia = parent_of("Hill", [("Ava", League().hawks)])
    (jo, sam) = (guest_of(mia, "jo"), guest_of(mia, "sam"))
    _ = new_code(mia)
    before = household_of(mia)
    expect jo.send(Server.adults.remove(own_id(mia))) fails e and e.kind is :forbidden
    expect household_of(mia) == before

    tab = jo.open_tab("/household")
    expect tab.texts(in_row("hill", css(".muted"))) == ["Started this household"]
    expect not tab.is_visible("Remove hill")
    tab.click("Remove sam")
    tab.click("Yes, remove")
    expect sam.send(Server.households.mine()) is none
    mia.send(Server.adults.remove(own_id(jo)))
    expect household_of(mia).adults.map(it => it.name) == ["hill"]
  })
}

test "whoever starts a household can leave, and is like any other adult if they come back"
    with test_tabs {
  play(() => {
    mia = parent_of("Hill", [])
    jo = guest_of(mia, "jo")
    mia.send(Server.adults.leave(Seen.of(household_of(mia).adults)))
    mia.send(Server.adults.accept(new_code(jo)))
    expect mia.open_tab("/household").is_visible("Remove jo")

    tab = jo.open_tab("/household")
    tab.click("Remove hill")
    tab.click("Yes, remove")
    expect mia.send(Server.households.mine()) is none
  })
}

test "the last adult to leave takes the children off their teams, but not by surprise" {
  play(() => {
    (league, bo) = (League(), joined("bo"))
    hill = parent_of("Hill", [("Ava", league.hawks)])
    bo.send(Server.adults.accept(new_code(hill)))
    seen_by_bo = Seen.of(household_of(bo).adults)
    hill.send(Server.adults.leave(Seen.of(household_of(hill).adults)))
    expect bo.send(Server.adults.leave(seen_by_bo)) fails e and e.code == "changed_elsewhere"
    expect household_of(bo).children.size == 1

    bo.send(Server.adults.leave(Seen.of(household_of(bo).adults)))
    expect league.cora.send(Server.coaching.plan(league.hawks, none)).families.is_empty()
  })
}

// What someone is left looking at, once they've opened a link and taken up any offer to join.
fn follow_link(person: TestClient, code: Str) -> Text {
  tab = person.open_tab("/join#{code}")
  if tab.is_visible("Join the household") { tab.click("Join the household") }
  tab.screen()
}

test "a parent isn't told to leave their household for a link that has expired" with test_tabs {
  play(() => {
    (code, sky) = (new_code(parent_of("Hill", [])), parent_of("Sky", []))
    move_clock(24h * 8)
    screen = follow_link(sky, code)
    expect not screen.contains("leave it first") and screen.contains("Ask for a new one.")
  })
}

test "someone is told to leave their household only for a link that leads into another"
    with test_tabs {
  play(() => {
    (hill, bo, newcomer) = (parent_of("Hill", []), joined("bo"), joined("cy"))
    var code = new_code(hill)
    match each("open", "used", "replaced", "withdrawn", "expired", "cut short", "missing") {
      "used" => bo.send(Server.adults.accept(code))
      "replaced" => hill.send(Server.adults.invite())
      "withdrawn" => hill.send(Server.adults.withdraw_invitation())
      "expired" => move_clock(24h * 7 + 1m)
      "cut short" => code.truncate(20)
      "missing" => code.clear()
      else => {}
    }

    told_to_leave =
      [hill, parent_of("Sky", [])].map(it => follow_link(it, code).contains("leave it first"))
    works = newcomer.post_call(Server.adults.accept(code)).status() == 200
    expect told_to_leave == [false, works]
  })
}

const dead_link = "That invitation no longer works. Ask for a new one."

test "a link that's withdrawn on the page lets nobody in, and another can be made" with test_tabs {
  play(() => {
    mia = parent_of("Hill", [("Ava", League().hawks)])
    tab = mia.open_tab("/household")
    tab.click("Invite an adult")
    link = tab.value("Invitation link")
    tab.click("Withdraw")
    expect tab.is_visible("Invite an adult")

    jo = joined("jo").open_tab("/{link.cut_last('/').1 else ""}")
    jo.click("Join the household")
    expect jo.is_visible(dead_link) and household_of(mia).adults.size == 1
  })
}

test "disabling an adult ends their household's link for good, and changes nothing else"
    with test_tabs {
  play(() => {
    (league, sam) = (League(), joined("sam"))
    (mia, sky) = (parent_of("Hill", [("Ava", league.hawks)]), parent_of("Sky", []))
    jo_id = own_id(guest_of(mia, "jo"))
    (before, code, other_code) = (household_of(mia), new_code(mia), new_code(sky))
    for is_disabled in [true, false] {
      league.admin.send(Server.people.set_disabled(jo_id, is_disabled))
      expect follow_link(sam, code).contains(dead_link)
      expect household_of(mia) == before
    }

    expect follow_link(sam, new_code(mia)).contains("Ava")
    expect follow_link(joined("dee"), other_code).contains("Sky")
  })
}

// Whether the link leads into a household. It isn't used up, since `parent` has one of their own.
fn is_open(parent: TestClient, code: Str) -> Bool {
  parent.post_call(Server.adults.accept(code)).contains("leave it first")
}

type Deed = invite | disable | enable
type Pick = Int where 0 <= it < 4
data Step { deed: Deed, adult: Pick }

test "a link works until it's replaced or one of its household is disabled, and never after" (
  steps: [Step; 12],
) {
  set_time_limit(2m)
  play(() => {
    (admin, stranger) = (signed_in("admin"), parent_of("Oakes", []))
    (hill, sky) = (parent_of("Hill", []), parent_of("Sky", []))
    var clients = [copy hill, guest_of(hill, "jo"), copy sky, guest_of(sky, "bo")]
    (names, ids) = (["hill", "jo", "sky", "bo"], clients.map(own_id))
    var is_disabled = [false; 4], made = List<Text>(), open_in = Map<Int, Text>()
    for Step { deed, adult } in steps {
      household = adult / 2
      match deed {
        :invite => if not is_disabled[adult] {
          code = new_code(clients[adult])
          made.push(code)
          open_in[household] = code
        }
        :disable => {
          admin.send(Server.people.set_disabled(ids[adult], true))
          is_disabled[adult] = true
          _ = open_in.swap_remove(household)
        }
        :enable => {
          admin.send(Server.people.set_disabled(ids[adult], false))
          is_disabled[adult] = false
          clients[adult] = signed_in(names[adult])
        }
      }

      expect made.filter(it => is_open(stranger, it)).sorted() == open_in.values().sorted()
    }
  })
}

test "an adult who asks for a link just as they're disabled is left with none" {
  play(() => {
    (admin, mia) = (signed_in("admin"), parent_of("Hill", []))
    jo = guest_of(mia, "jo")
    requests = [
      jo.with_slow_body(each(0s, 2s)).new_call(Server.adults.invite()),
      admin.new_call(Server.people.set_disabled(own_id(jo), true)),
    ]
    replies = simulate(only: [], () => tasks.map_index(2, i => requests[i].send()))
    expect replies[1].status() == 200 and household_of(mia).invitation_code is none
  })
}

test "a scheduler who disables someone can't tell if they have a household or a link" {
  play(() => {
    ((scheduler, _), (_, alone_id)) = (invited("sam", :scheduler), invited("bo"))
    (hill, sky) = (parent_of("Hill", []), parent_of("Sky", []))
    _ = new_code(hill)
    for id in [alone_id, own_id(hill), own_id(sky)] {
      reply = scheduler.post_call(Server.people.set_disabled(id, true))
      expect (reply.status(), reply.body) == (200, "null")
    }
  })
}

// Leaves the data as an earlier release would have: the adult is disabled, and every link is a
// legacy one.
fn disable_as_before(disabled_id: Str) {
  var opened = database.open(state.store_options)
  operator = opened.operator()
  with saved_state.Store = edit opened {
    for adult_id, id in database.state().adults.all().to_map() {
      database.change(no_caller(), (db, tx) => {
        tx.act_for(operator, adult_id)
        _ = db.households.update(id, household => {
          if edit household.invitation is some(link) { link.is_legacy = true }
        })

        if adult_id == disabled_id {
          members.disable(edit tx, adult_id, members.allowed_by_app(), database)
        }
      })
    }

    database.close()
  }
}

fn main_after_upgrade() -> u8 {
  if Env.get("WAS_DISABLED") is some(id) and id != "" {
    disable_as_before(id) catch e { panic("{e}") }
  }

  main.main()
}

test "a link from an earlier release ends if one of its household is disabled, and a new one stays" {
  play_with(main_after_upgrade, () => {
    (mia, sky, stranger) = (parent_of("Hill", []), parent_of("Sky", []), parent_of("Oakes", []))
    jo_id = own_id(guest_of(mia, "jo"))
    (code, other_code) = (new_code(mia), new_code(sky))
    start(["WAS_DISABLED={jo_id}"])
    expect not is_open(stranger, code) and is_open(stranger, other_code)

    later_code = new_code(mia)
    start(["WAS_DISABLED="])
    expect is_open(stranger, later_code)
  })
}
