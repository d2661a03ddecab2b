import test_tabs { css }
import server/scenarios { wait }
import ./helpers { guest_of, household_of, parent_of }
import ./leagues { League }
import ./main { play }
import ./account { joined }
import ./coaching
import ./households

with scenarios

test "nobody outside a household can edit or remove its child, not even their coach" {
  play(() => {
    league = League()
    ann = parent_of("Hill", [("Ava", league.hawks)])
    ava = (ann.send(Server.households.mine()) else never).children[0]
    renaming = Server.children.update(ava.id, ListEdit {}, Edit.of("Ava", "Eve"))
    for outsider in [parent_of("Sky", []), league.cora, league.admin] {
      expect outsider.send(renaming) fails e and e.kind is :not_found
      expect outsider.send(Server.children.remove(Seen.of(ava))) fails e and e.kind is :not_found
    }

    _ = ann.send(renaming)
    expect ann.send(Server.children.remove(Seen.of(ava))) fails e and e.code == "changed_elsewhere"
  })
}

test "a child needs a household with room in it, and teams that exist" {
  play(() => {
    league = League()
    adding = Server.children.add(ChildDetails { name: "Ava" })
    expect joined("bo").send(adding) fails e and e.message == "You don't belong to a household."

    ann = parent_of("Hill", [])
    expect ann.send(Server.households.start("Again")) fails e
      and e.message == "You already belong to a household."
    for other_id in [league.hawks, "no-such-team"] {
      details = ChildDetails { name: "Ava", team_ids: [league.hawks, other_id] }
      expect ann.send(Server.children.add(details)) fails e and e.kind is :invalid
    }

    for _ in 0..20 { ann.send(adding) }
    expect ann.send(adding) fails e and e.message == "A household can list up to 20 children."
  })
}

test "a child who was taken off a team isn't put back by a parent who ticks another"
    with test_tabs {
  play(() => {
    league = League()
    mia = parent_of("Hill", [("Ava", league.hawks)])
    tab = mia.open_tab("/household")
    tab.click("Edit Ava")
    tab.click("Otters")
    league.cora.send(Server.coaching.remove_player(league.hawks, household_of(mia).children[0].id))
    wait(5s)
    tab.click("Save")
    expect tab.count(css("dialog")) == 0 and tab.texts(css(".children .team")) == ["Otters"]
    tab.click("Our week")
    expect tab.is_visible("Hawks' coach took Ava off the team.")
  })
}

test "a child joins or leaves a team only if one of two adults who are editing chose that"
    with test_tabs {
  set_time_limit(2m)
  (was_on, my_presses, their_presses) = (each(false, true), each(0, 1, 2), each(0, 1))
  play(() => {
    league = League()
    mia = parent_of("Hill", [("Ava", if was_on { league.hawks } else { league.pines })])
    (mine, theirs) = (mia.open_tab("/household"), guest_of(mia, "jo").open_tab("/household"))
    for tab in [mine, theirs] { tab.click("Edit Ava") }
    for _ in 0..my_presses { mine.click("Hawks") }
    for _ in 0..their_presses { theirs.click("Hawks") }
    mine.click("Otters")
    theirs.click("Save")
    wait(5s)
    mine.click("Save")
    expect mine.count(css("dialog")) == 0
    listed = mine.texts(css(".children .team"))
    expect listed.has("Hawks") == (was_on != (my_presses == 1 or their_presses == 1))
    expect listed.has("Otters") and listed.has("Pines") == not was_on
  })
}

test "two adults clash over a child's name alone, and neither answer touches their teams"
    with test_tabs {
  (answer, name) = each(("Keep mine", "Eve"), ("Use theirs", "Ada"))
  play(() => {
    mia = parent_of("Hill", [("Ava", League().hawks)])
    (mine, theirs) = (mia.open_tab("/household"), guest_of(mia, "jo").open_tab("/household"))
    for (tab, typed, team) in [(mine, "Eve", "Otters"), (theirs, "Ada", "Hawks")] {
      tab.click("Edit Ava")
      tab.type("Name", typed)
      tab.click(team)
    }

    theirs.click("Save")
    wait(5s)
    for button in ["Save", answer, "Save"] { mine.click(button) }
    expect mine.texts(css(".children :is(strong, .team)")) == [name, "Otters"]
  })
}

test "a change to a child ten minutes ago stops their removal once" with test_tabs {
  play(() => {
    mia = parent_of("Hill", [("Ava", League().hawks)])
    (mine, theirs) = (mia.open_tab("/household"), guest_of(mia, "jo").open_tab("/household"))
    for button in ["Edit Ava", "Hawks", "Save"] { theirs.click(button) }
    wait(10m)
    expect mine.is_visible("Not on a team")
    for button in ["Remove Ava", "Yes, remove"] { mine.click(button) }
    expect mine.screen().contains("this has changed since you")
    expect household_of(mia).children.size == 1
    for button in ["Remove Ava", "Yes, remove"] { mine.click(button) }
    expect household_of(mia).children.is_empty()
  })
}
