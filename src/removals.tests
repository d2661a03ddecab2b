import calls { Edit, Seen }
import tasks
import test_tabs { css }
import server/scenarios { TestClient, becomes_true, kill, start }
import ../share/hours { hour_on }
import ../share/list_edit { ListEdit }
import ./children { ChildDetails }
import ./coaching
import ./helpers { change_team, guest_of, household_of, parent_of }
import ./households
import ./leagues { League }
import ./main { play }

with scenarios, test_tabs

// The small league, with the Hawks called Tyke and the Otters called Novice.
fn tyke_and_novice() -> League {
  league = League()
  change_team(league.admin, league.hawks, team => team.name = "Tyke")
  change_team(league.admin, league.otters, team => team.name = "Novice")
  league
}

fn removal_notes_shown(adult: TestClient, address: Str = "/") -> List<Text> {
  adult.open_tab(address).texts(css(".removals span"))
}

fn change_first_child(adult: TestClient, details: ChildDetails) {
  child = household_of(adult).children[0]
  teams = ListEdit {}.revised(child.details.team_ids, details.team_ids)
  _ = adult.send(Server.children.update(child.id, teams, Edit.of(child.details.name, details.name)))
}

test "a household is told that a coach took its child off, until one of its adults dismisses that" {
  play(() => {
    league = tyke_and_novice()
    (mia, sky) =
      (parent_of("Hill", [("Ava", league.hawks)]), parent_of("Sky", [("Dee", league.hawks)]))
    jo = guest_of(mia, "jo")
    league.cora.send(Server.coaching.remove_player(league.hawks, household_of(mia).children[0].id))
    if each(false, true) {
      kill()
      start([])
    }

    note = "Tyke's coach took Ava off the team."
    for address in ["/", "/?week=2027-03-08"] {
      expect removal_notes_shown(mia, address) == [note]
        and removal_notes_shown(jo, address) == [note]
      expect removal_notes_shown(sky, address).is_empty()
    }

    tab = mia.open_tab("/")
    jo.open_tab("/").click("Dismiss: {note}")
    expect becomes_true(5s, () => not tab.is_visible(note))
    expect removal_notes_shown(jo).is_empty() and household_of(mia).children[0].teams.is_empty()
  })
}

test "a note adds just an apostrophe to a team's name that ends in s" {
  play(() => {
    league = League()
    mia = parent_of("Hill", [("Ava", league.hawks)])
    league.cora.send(Server.coaching.remove_player(league.hawks, household_of(mia).children[0].id))
    expect removal_notes_shown(mia) == ["Hawks' coach took Ava off the team."]
  })
}

test "a note goes when its child is on the team again or is removed, and unticking makes none" {
  play(() => {
    league = tyke_and_novice()
    (tyke, novice) = (league.hawks, league.otters)
    mia = parent_of("Hill", [("Ava", tyke), ("Ben", tyke)])
    change_first_child(mia, ChildDetails { name: "Ava", team_ids: [tyke, novice] })
    league.reserve(tyke, hour_on(2, 17))
    league.reserve(novice, hour_on(3, 17))
    for child in household_of(mia).children {
      league.cora.send(Server.coaching.remove_player(tyke, child.id))
    }

    (ava, ben) = ("Tyke's coach took Ava off the team.", "Tyke's coach took Ben off the team.")
    expect removal_notes_shown(mia) == [ava, ben]
    expect mia.open_tab("/").texts(css(".practice > *")) == ["5 pm", "Ava", "Novice"]
    change_first_child(mia, ChildDetails { name: "Ava", team_ids: [novice, tyke] })
    expect removal_notes_shown(mia) == [ben]
    change_first_child(mia, ChildDetails { name: "Ava", team_ids: [tyke] })
    expect removal_notes_shown(mia) == [ben]
    mia.send(Server.children.remove(Seen.of(household_of(mia).children[1])))
    expect removal_notes_shown(mia).is_empty()
  })
}

test "a child has one note for each team, which outlasts other edits and is dismissed by itself" {
  play(() => {
    league = tyke_and_novice()
    mia = parent_of("Hill", [("Ava", league.hawks)])
    ava_id = household_of(mia).children[0].id
    league.cora.send(Server.coaching.remove_player(league.hawks, ava_id))
    change_first_child(mia, ChildDetails { name: "Ava", team_ids: [league.hawks, league.otters] })
    league.cora.send(Server.coaching.remove_player(league.hawks, ava_id))
    league.otto.send(Server.coaching.remove_player(league.otters, ava_id))
    change_first_child(mia, ChildDetails { name: "Eve", team_ids: [league.pines] })
    (tyke, novice) =
      ("Tyke's coach took Eve off the team.", "Novice's coach took Eve off the team.")
    expect removal_notes_shown(mia) == [tyke, novice]
    mia.send(Server.removals.dismiss(ava_id, league.hawks))
    expect removal_notes_shown(mia) == [novice]
  })
}

test "a coach who takes off their own child leaves a note too" {
  play(() => {
    league = tyke_and_novice()
    league.cora.send(Server.households.start("Hill"))
    league.cora.send(Server.children.add(ChildDetails { name: "Ava", team_ids: [league.hawks] }))
    ava_id = household_of(league.cora).children[0].id
    league.cora.send(Server.coaching.remove_player(league.hawks, ava_id))
    expect removal_notes_shown(league.cora) == ["Tyke's coach took Ava off the team."]
  })
}

test "only a household dismisses its note, and two of its adults may do so at once" {
  play(() => {
    league = tyke_and_novice()
    mia = parent_of("Hill", [("Ava", league.hawks)])
    (both, ava_id) = ([copy mia, guest_of(mia, "jo")], household_of(mia).children[0].id)
    league.cora.send(Server.coaching.remove_player(league.hawks, ava_id))
    dismissing = Server.removals.dismiss(ava_id, league.hawks)
    for outsider in [parent_of("Sky", [("Dee", league.hawks)]), league.cora, league.admin] {
      expect outsider.send(dismissing) fails e and e.kind is :not_found
    }

    expect removal_notes_shown(mia).size == 1
    replies = simulate(only: [], () => tasks.map_index(2, i => both[i].post_call(dismissing)))
    expect replies.all(reply => reply.status() == 200) and removal_notes_shown(mia).is_empty()
  })
}
