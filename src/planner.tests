// The coach's screen. Every figure here was worked out by hand from `busy_league`.
import test_tabs { BrowserTab, css }
import server/scenarios { becomes_true, move_clock, wait }
import ../share/hours { Hour, hour_on }
import ./helpers { change_team, parent_of, run_of }
import ./leagues { League }
import ./main { play }
import ./posting
import ./reservations

with scenarios, test_tabs

// The Otters practice on Tuesday at 5 pm, and the Pines on Tuesday at 8 and Wednesday at 5.
fn busy_league() -> League {
  league = League()
  _ = parent_of("Hill", [("Ava", league.hawks), ("Ben", league.otters), ("Cy", league.hawks)])
  _ = parent_of("Sky", [("Dee", league.hawks), ("Eli", league.otters), ("Fay", league.pines)])
  _ = parent_of("Oakes", [("Gus", league.hawks)])
  _ = parent_of("Porter", [("Hal", league.otters), ("Ida", league.pines)])
  league.reserve(league.otters, hour_on(2, 17))
  league.reserve(league.pines, hour_on(2, 20))
  league.reserve(league.pines, hour_on(3, 17))
  league
}

fn figures(tab: BrowserTab, when: Str) -> Text {
  tab.texts(css("[aria-label='{when}'] .figures > *")).join(", ")
}

test "a coach sees what each open hour would save and add, and reserves the best" {
  play(() => {
    league = busy_league()
    tab = league.cora.open_tab("/")
    tab.click("Coach")
    expect tab.is_visible("4 players from 3 families") and tab.is_visible("0 of 2 hours reserved")
    expect tab.texts(css(".taken > *")) == ["5 pm", "Otters", "8 pm", "Pines", "5 pm", "Pines"]
    expect figures(tab, "Tuesday at 6 pm") == "Best fit, Saves 2 trips, Adds 1 trip, Wait up to 1 h"
    expect figures(tab, "Tuesday at 7 pm") == "Saves 2 trips, Adds 1 trip, Wait up to 1 h"
    expect figures(tab, "Wednesday at 6 pm") == "Saves 1 trip, Adds 2 trips, No waiting"
    expect figures(tab, "Wednesday at 8 pm") == "Saves 1 trip, Adds 2 trips, Wait up to 2 h"
    expect figures(tab, "Thursday at 5 pm") == "Adds 3 trips, No waiting"

    tab.click("Wednesday at 8 pm")
    expect tab.texts(css("dialog dd")) == ["1", "2", "1", "2 h"]
    tab.click("Close")
    tab.click("Tuesday at 6 pm")
    expect tab.texts(css("dialog dd")) == ["2", "1", "1", "1 h"]
    tab.click("Reserve this hour")
    expect tab.is_visible("1 of 2 hours reserved") and tab.count(css("dialog")) == 0
    expect tab.count(css(".balls > *")) == 2 and tab.count(css(".balls > .used")) == 1
    expect league.holder(hour_on(2, 18)) == "Hawks"
  })
}

test "a coach sees whom an hour affects, with a drawing of each family's evening" {
  play(() => {
    league = busy_league()
    tab = league.cora.open_tab("/coach/{league.hawks}")
    tab.click("Tuesday at 6 pm")
    expect [1, 2, 3].map(
      row => tab.texts(css("tbody tr:nth-of-type({row}) :is(.two-lines > *, .badge)")).join(" | ")
    )
      == [
        "Hill | Ava, Cy | Saves 1 trip | None",
        "Sky | Dee | Saves 1 trip | 1 h | 1 h less this week",
        "Oakes | Gus | Adds 1 trip | None",
      ]
    sky = "[aria-label='5 pm, 6 pm, 8 pm']"
    expect tab.attribute(css(sky), "viewBox") == "1020 0 240 10"
    expect tab.attribute(css("{sky} .chosen"), "x") == "1080" and tab.count(css("{sky} rect")) == 3
    expect [1, 2, 3].map(row => tab.texts(css("tbody tr:nth-of-type({row}) time")).join(", "))
      == ["5 pm, 6 pm", "5 pm, 6 pm, 8 pm", "6 pm"]
    expect tab.texts(css("tbody time.chosen")) == ["6 pm", "6 pm", "6 pm"]
  })
}

test "a coach whose allowance is used compares moves, makes one, and releases an hour" {
  play(() => {
    league = busy_league()
    for hour in [hour_on(3, 18), hour_on(4, 17)] { league.reserve(league.hawks, hour) }
    tab = league.cora.open_tab("/coach/{league.hawks}")
    expect not tab.is_visible("Add a practice")
    expect figures(tab, "Wednesday at 7 pm") == "Same trips, Wait up to 1 h"
    expect figures(tab, "Tuesday at 7 pm") == "Saves 1 trip, Wait up to 1 h"

    tab.click("Move Thursday at 5 pm")
    expect figures(tab, "Wednesday at 7 pm") == "2nd hour, Saves 3 trips, No waiting"
    expect figures(tab, "Tuesday at 7 pm") == "Saves 2 trips, Wait up to 1 h"
    tab.click("Tuesday at 7 pm")
    expect tab.texts(css("tbody td:nth-child(3)")) == ["Saves 1 trip", "Saves 1 trip", "No change"]
    tab.click("Move practice here")
    expect league.holder(hour_on(2, 19)) == "Hawks" and league.holder(hour_on(4, 17)) == "open"

    tab.click("Release Wednesday at 6 pm")
    tab.click("Release it")
    expect tab.is_visible("1 of 2 hours reserved") and league.holder(hour_on(3, 18)) == "open"
  })
}

test "the question about a release goes when the coach cancels, or goes back to another week" {
  play(() => {
    league = League()
    for day in [2, 9] { league.reserve(league.hawks, hour_on(day, 18)) }
    tab = league.cora.open_tab("/coach/{league.hawks}")
    tab.click("Next week")
    tab.click("Coach")
    tab.click("Release Tuesday at 6 pm")
    if each(false, true) {
      tab.click("Cancel")
    } else {
      tab.back()
      expect tab.is_visible("Mar 8 – Mar 14")
    }

    expect tab.count(css("dialog")) == 0 and league.holder(hour_on(2, 18)) == "Hawks"
  })
}

test "someone who coaches two teams switches between them, and stays in the same week" {
  play(() => {
    league = busy_league()
    tab = league.otto.open_tab("/coach/{league.otters}?week=2027-03-10")
    tab.click("Pines")
    expect tab.is_visible("2 players from 2 families") and tab.is_visible("Mar 8 – Mar 14")
  })
}

test "a coach who is beaten to an hour is told who got it" {
  play(() => {
    league = busy_league()
    tab = league.cora.open_tab("/coach/{league.hawks}")
    tab.click("Tuesday at 6 pm")
    tab.set_network(:late_request(2s))
    tab.click("Reserve this hour")
    league.reserve(league.otters, hour_on(2, 18))
    expect becomes_true(10s, () => tab.is_visible("That hour has gone to Otters."))
    expect becomes_true(10s, () => not tab.is_visible("Reserve this hour"))
  })
}

test "a reservation is made once and confirmed, whatever the network does" {
  play(() => {
    league = League()
    tab = league.cora.open_tab("/coach/{league.hawks}")
    tab.click("Tuesday at 6 pm")
    tab.set_network(each(:lost_request(1), :lost_reply(1), :repeat(5s)))
    tab.click("Reserve this hour")
    wait(45s)
    expect tab.is_visible("1 of 2 hours reserved") and tab.count(css("dialog")) == 0
  })
}

test "the page offers no hour that has started, and none beyond the allowance" {
  play(() => {
    league = League()
    league.reserve(league.hawks, hour_on(2, 17))
    change_team(league.admin, league.hawks, team => team.allowance = 1)
    move_clock(38h + 1m)  // to 6:01 pm on Tuesday
    tab = league.cora.open_tab("/coach/{league.hawks}")
    expect not tab.is_visible("Release Tuesday at 5 pm") and not tab.is_visible("Tuesday at 6 pm")
    tab.click("Tuesday at 7 pm")
    expect tab.is_visible("Your team has used its allowance for this week.")
    expect not tab.is_visible("Reserve this hour")
  })
}

// A browser scrolls a dialog to whatever has the focus.
test "a full team's dialog opens at its heading and totals, and not down among the families" {
  play(() => {
    league = League()
    for number in 0..15 { _ = parent_of("Family{number}", [("Ava", league.hawks)]) }
    tab = league.cora.open_tab("/coach/{league.hawks}")
    tab.click("Tuesday at 6 pm")
    expect tab.is_focused(css("dialog h2"))
  })
}

// The small league has posted nothing in the week of March 15.
fn post_and_plan(league: League, posted: [Hour], held: [Hour]) -> BrowserTab {
  for hour in posted { _ = league.admin.send(Server.posting.post(run_of(1, hour))) }
  for hour in held { league.reserve(league.hawks, hour) }
  league.cora.open_tab("/coach/{league.hawks}?week=2027-03-15")
}

// Whether each of the buttons can be read whole, with no scrolling sideways.
fn all_fit(tab: BrowserTab, buttons: Str, width: Int) -> Bool {
  tab.bounding_boxes(css(buttons)).all(box => box.x >= 0.0 and box.x + box.width <= F64(width))
    and not tab.overflows_horizontally(css("html, .planner, .modes, {buttons}"))
}

test "on a phone, the buttons to add a practice and to move each of three all fit" {
  play(() => {
    league = League()
    change_team(league.admin, league.hawks, team => team.allowance = 4)
    held = [15, 17, 20].map(day => hour_on(day, 18, 45))
    tab = post_and_plan(league, held, held)
    tab.resize(390, 800)
    expect tab.texts(css(".modes button")) == [
      "Add a practice",
      "Move Monday at 6:45 pm",
      "Move Wednesday at 6:45 pm",
      "Move Saturday at 6:45 pm",
    ]
    expect all_fit(tab, ".modes button", 390)
  })
}

test "however many practices a team has, their buttons fit a window of any width" {
  play(() => {
    league = League()
    change_team(league.admin, league.hawks, team => team.allowance = 20)
    held = List.filled_by(each(1, 2, 19, 20), i => hour_on(15 + i % 7, 10 + i / 7, 45))
    tab = post_and_plan(league, held, held)
    for width in [320, 390, 768, 1280] {
      tab.resize(width, 800)
      expect all_fit(tab, ".modes button", width)
    }
  })
}

test "a length of time stays on one line, even where a tile is too narrow for its whole wait" {
  play(() => {
    (league, otters_hour) = (League(), hour_on(15, 17))
    _ = parent_of("Hill", [("Ava", league.hawks), ("Ben", league.otters)])
    evenings = List.filled_by(7, i => hour_on(15 + i, 19, 30))
    tab = post_and_plan(league, evenings + [otters_hour], [])
    league.reserve(league.otters, otters_hour)
    expect becomes_true(5s, () => figures(tab, "Monday at 7:30 pm").ends_with("up to 1 h 30 min"))
    for width in [390, 1152, 1280] {
      tab.resize(width, 800)
      line = tab.bounding_box(css("[aria-label='Monday at 7:30 pm'] time"))
      expect tab.bounding_box(css(".tile .length")).height <= line.height
      expect not tab.overflows_horizontally(css(".tile"))
    }
  })
}

fn best_fits(tab: BrowserTab) -> List<Text> { tab.texts(css(".best-fits button")) }

test "the best fit is named above the grid and opens its dialog, for as long as there is one" {
  play(() => {
    (league, otters_hour) = (League(), hour_on(21, 18))
    _ = parent_of("Hill", [("Ava", league.hawks), ("Ben", league.otters)])
    tab = post_and_plan(
      league,
      [hour_on(15, 17), hour_on(21, 17), otters_hour, hour_on(21, 20)],
      [],
    )
    league.reserve(league.otters, otters_hour)
    expect becomes_true(5s, () => best_fits(tab) == ["Sunday at 5 pm"])
    expect tab.bounding_box(css(".best-fits")).y < tab.bounding_box(css(".week-grid")).y
    tab.click("Best fit: Sunday at 5 pm")
    expect tab.texts(css("dialog h2")) == ["Sunday at 5 pm"]
    expect tab.texts(css("tbody time")) == ["5 pm", "6 pm"]
    tab.click("Close")

    league.otto.send(Server.reservations.release(league.otters, otters_hour))
    expect becomes_true(5s, () => tab.count(css(".best-fits")) == 0)
    expect not tab.screen().contains("Best fit")
  })
}

test "of four best fits the earliest three are named, and one for a move makes that move" {
  play(() => {
    league = League()
    _ = parent_of("Hill", [("Ava", league.hawks), ("Ben", league.otters)])
    for hour in [hour_on(4, 18), hour_on(3, 19)] { league.reserve(league.otters, hour) }
    league.reserve(league.hawks, hour_on(2, 17))
    tab = league.cora.open_tab("/coach/{league.hawks}")
    tab.click("Move Tuesday at 5 pm")
    expect tab.count(css(".tile.best")) == 4
    expect best_fits(tab) == ["Wednesday at 6 pm", "Wednesday at 8 pm", "Thursday at 5 pm"]
    tab.click("Best fit: Wednesday at 8 pm")
    tab.click("Move practice here")
    expect league.holder(hour_on(3, 20)) == "Hawks" and league.holder(hour_on(2, 17)) == "open"
  })
}

test "a move that only trades one wait for another says that it's no more than now" {
  play(() => {
    league = League()
    _ = parent_of("Hill", [("Ava", league.hawks), ("Ben", league.otters)])
    for day in [2, 4] { league.reserve(league.otters, hour_on(day, 17)) }
    league.reserve(league.hawks, hour_on(2, 19))
    tab = league.cora.open_tab("/coach/{league.hawks}")
    tab.click("Move Tuesday at 7 pm")
    expect figures(tab, "Thursday at 7 pm") == "Same trips, Wait up to 1 h"
    tab.click("Thursday at 7 pm")
    expect tab.texts(css("dialog dd")) == ["0", "0", "1", "1 h"]
    expect tab.texts(css("tbody :is(td:nth-child(3), .two-lines > *)"))
      == ["Hill", "Ava", "No change", "1 h", "No more than now"]
  })
}
