import test_tabs { css }
import server/scenarios { TestClient }
import ../share/hours { hour_on }
import ./main { play }
import ./small_league { League, parent_of }
import ./reservations

with scenarios, test_tabs

fn changes_shown(client: TestClient, address: Str = "/") -> List<Text> {
  client.open_tab(address).texts(css(".changes li"))
}

test "a scheduler cancels a practice, and just its families and its coach are told why" {
  play(() => {
    league = League()
    hill = parent_of("Hill", [("Ava", league.hawks), ("Cy", league.hawks)])
    sky = parent_of("Sky", [("Dee", league.otters)])
    league.reserve(league.hawks, hour_on(2, 17))
    office = league.admin.open_tab("/floor")
    expect office.is_visible("1 of 12 hours reserved")
      and office.texts(css(".held strong")) == ["Hawks"]
    office.click("Take down Tuesday at 5 pm")
    office.type("What should they be told?", "The roof is leaking.")
    office.click("Take it down")
    expect office.is_visible("0 of 11 hours reserved")

    told: List<Text> = ["Hawks: the league canceled Tuesday at 5 pm. The roof is leaking."]
    expect changes_shown(hill) == told
      and changes_shown(league.cora, "/coach/{league.hawks}") == told
    expect changes_shown(sky).is_empty() and changes_shown(hill, "/?week=2027-03-08").is_empty()
  })
}

test "a family is told where a practice has moved, for as long as that's true" {
  play(() => {
    (league, tuesday, thursday) = (League(), hour_on(2, 17), hour_on(4, 18))
    hill = parent_of("Hill", [("Ava", league.hawks)])
    league.reserve(league.hawks, tuesday)
    league.cora.send(Server.reservations.move(league.hawks, tuesday, thursday))
    expect changes_shown(hill) == ["Hawks: Tuesday at 5 pm has moved to Thursday at 6 pm."]
    league.cora.send(Server.reservations.move(league.hawks, thursday, tuesday))
    expect changes_shown(hill) == ["Hawks: Thursday at 6 pm has moved to Tuesday at 5 pm."]
    league.cora.send(Server.reservations.release(league.hawks, tuesday))
    expect changes_shown(hill)
      == ["Hawks: Tuesday at 5 pm is off.", "Hawks: Thursday at 6 pm is off."]
    league.reserve(league.hawks, thursday)
    expect changes_shown(hill) == ["Hawks: Tuesday at 5 pm is off."]
  })
}

test "a family isn't told that a practice is off when it has only moved twice" {
  play(() => {
    (league, tuesday, thursday) = (League(), hour_on(2, 17), hour_on(4, 18))
    hill = parent_of("Hill", [("Ava", league.hawks)])
    league.reserve(league.hawks, tuesday)
    league.cora.send(Server.reservations.move(league.hawks, tuesday, thursday))
    league.cora.send(Server.reservations.move(league.hawks, thursday, hour_on(3, 19)))
    expect changes_shown(hill) == [
      "Hawks: Tuesday at 5 pm has moved to Wednesday at 7 pm.",
      "Hawks: Thursday at 6 pm has moved to Wednesday at 7 pm.",
    ]
  })
}
