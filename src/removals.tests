import test_tabs { css }
import server/scenarios { TestClient, becomes_true, kill, start }
import ./adults { guest_of, household_of }
import ./coaching
import ./main { play }
import ./small_league { League, parent_of }
import ./teams { change_team }

with scenarios, test_tabs

// The small league, with the Hawks called Tyke and the Otters called Novice.
fn tyke_and_novice() -> League {
  league = League()
  change_team(league.admin, league.hawks, team => team.name = "Tyke")
  change_team(league.admin, league.otters, team => team.name = "Novice")
  league
}

fn notes_shown(adult: TestClient, address: Str = "/") -> List<Text> {
  adult.open_tab(address).texts(css(".removals span"))
}

test "a household is told that a coach took its child off, until one of its adults dismisses that" {
  play(() => {
    league = tyke_and_novice()
    (mia, sky) =
      (parent_of("Hill", [("Ava", league.hawks)]), parent_of("Sky", [("Dee", league.hawks)]))
    jo = guest_of(mia, "jo")
    league.cora.send(Server.coaching.remove_player(league.hawks, household_of(mia).children[0].id))
    if each(false, true) {
      kill()
      start([])
    }

    note = "Tyke's coach took Ava off the team."
    for address in ["/", "/?week=2027-03-08"] {
      expect notes_shown(mia, address) == [note] and notes_shown(jo, address) == [note]
      expect notes_shown(sky, address).is_empty()
    }

    tab = mia.open_tab("/")
    jo.open_tab("/").click("Dismiss: {note}")
    expect becomes_true(5s, () => not tab.is_visible(note))
    expect notes_shown(jo).is_empty() and household_of(mia).children[0].teams.is_empty()
  })
}
