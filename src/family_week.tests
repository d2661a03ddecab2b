import test_tabs { css }
import server/scenarios { becomes_true, move_clock }
import ../share/hours { hour_on }
import ./helpers { parent_of }
import ./leagues { League }
import ./main { play }

with scenarios, test_tabs

test "a parent sees their week as trips, with the waits between practices" {
  play(() => {
    league = League()
    hill = parent_of("Hill", [("Ava", league.hawks), ("Ben", league.otters), ("Cy", league.hawks)])
    _ = parent_of("Sky", [("Dee", league.pines), ("Eli", league.hawks)])
    league.reserve(league.otters, hour_on(2, 20))
    league.reserve(league.hawks, hour_on(2, 17))
    league.reserve(league.pines, hour_on(2, 18))  // This doesn't shorten the Hills' wait.
    league.reserve(league.otters, hour_on(4, 18))
    league.reserve(league.hawks, hour_on(9, 18))
    move_clock(40h)  // to 8 pm on Tuesday, when it's Wednesday in UTC

    tab = hill.open_tab("/")
    expect tab.texts(css(".stats :is(dt, dd)"))
      == ["Trips to the box", "2", "Practices", "3", "Trips saved", "1", "Waiting", "2 h"]
    expect tab.texts(css(".when > *"))
      == ["Tuesday Mar 2", "5 pm to 9 pm", "Today", "Thursday Mar 4", "6 pm to 7 pm"]
    expect tab.texts(css(".trip:first-child :is(.practice > *, .gap)"))
      == ["5 pm", "Ava & Cy", "Hawks", "2 h wait", "8 pm", "Ben", "Otters"]
    expect (tab.attribute(css(".gap"), "style") else "").contains("50%")

    tab.click("Next week")
    expect tab.texts(css(".stats dd")) == ["1", "1", "0", "0 min"]
    expect tab.is_visible("No floor time this week for Otters (Ben).")
  })
}

test "the week's totals add up every trip" {
  play(() => {
    league = League()
    hill = parent_of("Hill", [("Ava", league.hawks), ("Ben", league.otters), ("Cy", league.pines)])
    for day in [2, 3] {
      league.reserve(league.hawks, hour_on(day, 17))
      league.reserve(league.otters, hour_on(day, 20))
    }

    league.reserve(league.pines, hour_on(2, 18))
    tab = hill.open_tab("/")
    expect tab.texts(css(".stats dd")) == ["2", "5", "3", "3 h"]
    expect tab.texts(css(".gap")) == ["1 h wait", "2 h wait"]
    expect (tab.attribute(css(".trip:first-child .practice:first-child"), "style")
      else "").contains("25%")
  })
}

test "an empty week says why, and fills in as coaches reserve" {
  play(() => {
    league = League()
    expect parent_of("Sky", []).open_tab("/").is_visible("List their teams")
    tab = parent_of("Hill", [("Ava", league.hawks)]).open_tab("/")
    expect tab.is_visible("None of your children's teams has floor time this week.")
    league.reserve(league.hawks, hour_on(2, 17))
    expect becomes_true(5s, () => tab.is_visible("5 pm to 6 pm"))
  })
}

test "a coach and a scheduler who have no household are pointed to their work" {
  play(() => {
    league = League()
    tab = league.cora.open_tab("/")
    expect not tab.is_visible("Set up its teams")
    tab.click("Plan its practices")
    expect tab.texts(css("h1")) == ["Hawks"]
    expect league.admin.open_tab("/").is_visible("Set up its teams")
  })
}

test "the calendar's first and last weeks can be opened" {
  play(() => {
    league = League()
    hill = parent_of("Hill", [("Ava", league.hawks)])
    for date in ["0000-01-01", "9999-12-31"] {
      expect hill.open_tab("/?week={date}").is_visible("This week")
      expect league.cora.open_tab("/coach/{league.hawks}?week={date}").is_visible("This week")
    }
  })
}
