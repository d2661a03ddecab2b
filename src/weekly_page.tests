// The coach's list of weeks. Every figure here was worked out by hand from the spring league.
import test_tabs { BrowserTab, css }
import server/scenarios { TestClient, becomes_true, kill, move_clock, start, wait }
import ../share/hours { Hour, april_on, hour_on, march }
import ../share/refusals { schedule_changed }
import ./helpers {
  change_team, confirm_just_after, mondays, parent_of, practice_notes_shown, run_of,
}
import ./leagues { Spring }
import ./main { play }
import ./floor
import ./posting { Pattern }
import ./reservations

with scenarios, test_tabs

fn Spring.coach_tab(self, day: Int = 1) -> BrowserTab {
  @cora.open_tab("/coach/{@tyke}?week={march(day)}")
}

fn Spring.open_tuesdays(self) -> BrowserTab {
  tab = @coach_tab()
  tab.click("Tuesday at 6 pm")
  tab.click("Every week")
  tab
}

// Each week's date, and what the list shows for it.
fn rows(tab: BrowserTab) -> List<Text> {
  List.filled_by(tab.count(css(".weeks tbody tr")), i => {
    tab.texts(css(".weeks tbody tr:nth-of-type({i + 1}) :is(time, .outcome > *)")).join(", ")
  })
}

fn ticked(tab: BrowserTab) -> List<Text> { tab.texts(css(".tick:has(:checked) time")) }
fn totals(tab: BrowserTab) -> List<Text> { tab.texts(css("dialog dd")) }

test "a coach reserves every week that's open, and a skipped hour isn't reserved later" {
  set_time_limit(2m)
  play(() => {
    league = Spring()
    tab = league.coach_tab()
    tab.click("Tuesday at 6 pm")
    expect not tab.is_checked("Every week") and tab.is_visible("Reserve this hour")
    tab.click("Every week")
    expect tab.value("Number of weeks") == "6"
    expect rows(tab) == [
      "Mar 2, Saves 1 trip, Adds 1 trip, No waiting",
      "Mar 9, Taken by Novice",
      "Mar 16, Saves 1 trip, Adds 1 trip, Wait up to 1 h",
      "Mar 23, Not posted",
      "Mar 30, Allowance used",
      "Apr 6, Adds 2 trips, No waiting",
    ]
    expect ticked(tab) == ["Mar 2", "Mar 16", "Apr 6"] and tab.count(css(".tick input")) == 3
    expect totals(tab) == ["3", "2", "4", "1 h"]
    expect league.tyke_hours() == [april_on(1, 17)]

    tab.click("Reserve these weeks")
    expect tab.is_visible("Tuesday at 6 pm is yours for 3 weeks.") and tab.count(css("dialog")) == 0
    league.otto.send(Server.reservations.release(league.novice, hour_on(9, 18)))
    wait(1m)
    expect league.tyke_hours()
      == [hour_on(2, 18), hour_on(16, 18), april_on(1, 17), april_on(6, 18)]
  })
}

test "a cleared tick stays clear as the number of weeks changes, which has to be 2 to 52" {
  set_time_limit(2m)
  play(() => {
    league = Spring()
    tab = league.open_tuesdays()
    tab.click("Mar 16")
    expect totals(tab) == ["2", "1", "3", "0 min"]
    tab.type("Number of weeks", "2")
    expect ticked(tab) == ["Mar 2"] and totals(tab) == ["1", "1", "1", "0 min"]
    for refused in ["1", "53", "2.5", ""] {
      tab.type("Number of weeks", refused)
      expect tab.is_visible("Choose from 2 to 52 weeks.")
        and not tab.is_visible("Reserve these weeks")
    }

    tab.type("Number of weeks", "52")
    tab.press_in("Number of weeks", "enter")
    expect rows(tab).size == 52 and rows(tab).count(row => row.ends_with("Not posted")) == 47
    expect ticked(tab) == ["Mar 2", "Apr 6"] and totals(tab) == ["2", "1", "3", "0 min"]
    tab.click("Reserve these weeks")
    expect league.tyke_hours() == [hour_on(2, 18), april_on(1, 17), april_on(6, 18)]
  })
}

// What the parent reads in each of the spring league's six weeks.
fn notes_by_week(parent: TestClient) -> List<Text> {
  mondays(6).map(monday => practice_notes_shown(parent, "/?week={monday}").join(" "))
}

fn with_tuesdays_reserved() -> Spring {
  league = Spring()
  league.open_tuesdays().click("Reserve these weeks")
  league
}

test "a coach with no allowance moves every week, and families are told in just those weeks" {
  set_time_limit(2m)
  play(() => {
    league = with_tuesdays_reserved()
    league.reserve(league.novice, hour_on(18, 19))
    change_team(league.admin, league.tyke, team => team.allowance = 0)
    tab = league.coach_tab()
    tab.click("Thursday at 7 pm")
    tab.click("Every week")
    expect rows(tab) == [
      "Mar 4, Adds 1 trip, No waiting",
      "Mar 11, No practice then",
      "Mar 18, Taken by Novice",
      "Mar 25, No practice then",
      "Apr 1, No practice then",
      "Apr 8, Same trips, No waiting",
    ]
    expect tab.texts(css(".tick small"))[..2] == ["from Mar 2", "from Mar 9"]
    expect totals(tab) == ["2", "0", "1", "0 min"]
    tab.click("Move these weeks")
    expect tab.is_visible("Moved to Thursday at 7 pm for 2 weeks.")
    expect league.tyke_hours()
      == [hour_on(4, 19), hour_on(16, 18), april_on(1, 17), april_on(8, 19)]
    note = "Tyke: Tuesday at 6 pm has moved to Thursday at 7 pm."
    expect notes_by_week(league.hill) == [note, "", "", "", "", note]
  })
}

test "a coach releases every week and repeats a practice to take them back, and the notes go" {
  set_time_limit(2m)
  play(() => {
    league = with_tuesdays_reserved()
    tab = league.coach_tab(day: 15)
    tab.click("Release Tuesday at 6 pm")
    expect not tab.is_checked("Every week") and tab.is_focused(css("dialog h2"))
    tab.click("Every week")
    expect tab.value("Number of weeks") == "4" and totals(tab) == ["2"]
    expect rows(tab) == ["Mar 16", "Mar 23, No practice then", "Mar 30, No practice then", "Apr 6"]
    tab.click("Release these weeks")
    expect tab.is_visible("Released Tuesday at 6 pm for 2 weeks.")
    expect league.tyke_hours() == [hour_on(2, 18), april_on(1, 17)]
    note = "Tyke: Tuesday at 6 pm is off."
    expect notes_by_week(league.sky) == ["", "", note, "", "", note]

    tab.visit("/coach/{league.tyke}")
    expect tab.is_visible("1 of 1 hour reserved")
    tab.click("Repeat Tuesday at 6 pm")
    expect rows(tab)[0] == "Mar 2, Already yours" and ticked(tab) == ["Mar 16", "Apr 6"]
    tab.click("Reserve these weeks")
    expect league.tyke_hours()
      == [hour_on(2, 18), hour_on(16, 18), april_on(1, 17), april_on(6, 18)]
    expect notes_by_week(league.sky).all(it => it == "")
  })
}

test "one of the weeks can then be released alone, and one that has started can't be repeated" {
  set_time_limit(2m)
  play(() => {
    league = with_tuesdays_reserved()
    move_clock(38h)  // to 6 pm on Tuesday
    tab = league.coach_tab()
    expect tab.is_visible("Your practice") and not tab.is_visible("Repeat Tuesday at 6 pm")
    tab.visit("/coach/{league.tyke}?week=2027-03-15")
    tab.click("Release Tuesday at 6 pm")
    tab.click("Release it")
    expect league.tyke_hours() == [hour_on(2, 18), april_on(1, 17), april_on(6, 18)]
    expect tab.count(css("dialog")) == 0
  })
}

test "if another team takes a ticked week, nothing changes until the coach confirms the new list" {
  set_time_limit(2m)
  play(() => {
    league = Spring()
    tab = league.open_tuesdays()
    confirm_just_after(
      tab,
      "Reserve these weeks",
      () => league.reserve(league.novice, april_on(6, 18)),
    )
    expect tab.is_visible(schedule_changed) and league.tyke_hours() == [april_on(1, 17)]
    expect rows(tab)[5] == "Apr 6, Taken by Novice" and totals(tab) == ["2", "2", "2", "1 h"]
    tab.click("Reserve these weeks")
    expect league.tyke_hours() == [hour_on(2, 18), hour_on(16, 18), april_on(1, 17)]
  })
}

test "if the allowance is lowered as the coach confirms, there's nothing left to confirm" {
  set_time_limit(2m)
  play(() => {
    league = Spring()
    tab = league.open_tuesdays()
    tab.set_network(:late_request(2s))
    tab.click("Reserve these weeks")
    change_team(league.admin, league.tyke, team => team.allowance = 0)
    expect becomes_true(10s, () => tab.is_visible(schedule_changed))
    expect rows(tab).filter(row => row.ends_with("Allowance used")).map(row => row.cut(',').0)
      == ["Mar 2", "Mar 16", "Mar 30", "Apr 6"]
    expect ticked(tab).is_empty() and not tab.is_visible("Reserve these weeks")
    expect league.tyke_hours() == [april_on(1, 17)]
  })
}

test "a list opened at 5:59 and confirmed at 6:01 changes nothing, and then works without that day" {
  set_time_limit(2m)
  play(() => {
    league = Spring()
    move_clock(37h + 59m)
    tab = league.open_tuesdays()
    expect ticked(tab) == ["Mar 2", "Mar 16", "Apr 6"]
    confirm_just_after(tab, "Reserve these weeks", () => move_clock(2m))
    expect tab.is_visible(schedule_changed) and league.tyke_hours() == [april_on(1, 17)]
    expect rows(tab)[0] == "Mar 2, Already started"
    tab.click("Reserve these weeks")
    expect league.tyke_hours() == [hour_on(16, 18), april_on(1, 17), april_on(6, 18)]
  })
}

test "a change in the figures, or in a week that was cleared, doesn't stop a confirmation" {
  set_time_limit(2m)
  play(() => {
    league = Spring()
    tab = league.open_tuesdays()
    tab.click("Mar 16")
    confirm_just_after(tab, "Reserve these weeks", () => {
      for hour in [april_on(6, 20), hour_on(16, 18)] { league.reserve(league.novice, hour) }
    })

    expect league.tyke_hours() == [hour_on(2, 18), april_on(1, 17), april_on(6, 18)]
  })
}

test "a week that comes free isn't reserved unseen, and a cleared one stays clear through it all" {
  set_time_limit(2m)
  play(() => {
    league = Spring()
    tab = league.open_tuesdays()
    tab.click("Mar 16")
    for _ in 0..2 {
      wait(1s)
      tab.click("Every week")
    }

    league.reserve(league.novice, hour_on(16, 18))
    expect becomes_true(5s, () => rows(tab)[2] == "Mar 16, Taken by Novice")
    for day in [9, 16] {
      league.otto.send(Server.reservations.release(league.novice, hour_on(day, 18)))
    }

    wait(5s)
    tab.click("Reserve these weeks")
    expect tab.is_visible(schedule_changed) and league.tyke_hours() == [april_on(1, 17)]
    expect ticked(tab) == ["Mar 2", "Mar 9", "Apr 6"] and not tab.is_checked("Mar 16")
  })
}

test "a coach whose reply is lost is told of the weeks that they got" {
  set_time_limit(2m)
  play(() => {
    league = Spring()
    tab = league.open_tuesdays()
    tab.set_network(:lost_reply(1), only: "/_calls/weekly/confirm")
    tab.click("Reserve these weeks")
    expect becomes_true(30s, () => tab.is_visible("Tuesday at 6 pm is yours for 3 weeks."))
    expect league.tyke_hours().size == 4
  })
}

test "each week's row has what its own page's tile has, for a reservation and for a move" {
  set_time_limit(2m)
  play(() => {
    league = Spring()
    change_team(league.admin, league.tyke, team => team.allowance = 3)
    for hour in [hour_on(4, 17), hour_on(16, 17), hour_on(18, 17)] {
      league.reserve(league.tyke, hour)
    }

    (tab, is_move) = (league.coach_tab(), each(false, true))
    if is_move { tab.click("Move Thursday at 5 pm") }
    tab.click("Tuesday at 7 pm")
    tab.click("Every week")
    listed = rows(tab)
    expect listed[2].starts_with("Mar 16, 2nd hour, Saves 2 trips")
    for day in [2, 16, 30] {
      page = league.coach_tab(day)
      if is_move { page.click("Move Thursday at 5 pm") }
      tile = page.texts(css("[aria-label='Tuesday at 7 pm'] .figures > :not(.success.badge)"))
      expect listed[day / 7] == "Mar {day}, {tile.join(", ")}"
    }
  })
}

test "on a phone, a full team's coach reads all 52 weeks and reserves them, and that's saved" {
  set_time_limit(3m)
  play(() => {
    (league, first) = (Spring(), hour_on(3, 19))
    wednesdays = List.filled_by(52, i => first.weeks_later(i) else never)
    for hour in [first, hour_on(3, 16, 30)] {
      year = Pattern { ..run_of(1, hour), last_day: wednesdays[51].date, weekdays: [:wednesday] }
      _ = league.admin.send(Server.posting.post(year))
    }

    // The longest rows have a wait of hours and minutes.
    league.reserve(league.novice, hour_on(3, 16, 30))
    league.cora.send(Server.reservations.release(league.tyke, april_on(1, 17)))
    for number in 0..28 { _ = parent_of("Family{number}", [("Ava", league.tyke)]) }
    tab = league.coach_tab()
    tab.resize(390, 800)
    tab.click("Wednesday at 7 pm")
    tab.click("Every week")
    expect totals(tab) == ["52", "1", "1559", "1 h 30 min"] and ticked(tab).size == 52
    expect tab.bounding_boxes(css("dialog :is(dd, .tick, .outcome > *, footer button)"))
      .all(box => box.x >= 0.0 and box.x + box.width <= 390.0)
    expect not tab.overflows_horizontally(css("html, dialog, dialog dd, .weeks, .outcome"))

    tab.scroll_by(css("dialog"), 0.0, 10_000.0)
    (last, footer) = (css(".weeks tbody tr:last-of-type"), tab.bounding_box(css("dialog footer")))
    expect 0.0 <= tab.bounding_box(last).y <= footer.y - tab.bounding_box(last).height
    expect footer.y + footer.height <= 800.0
    tab.click("Reserve these weeks")
    expect tab.is_visible("Wednesday at 7 pm is yours for 52 weeks.")

    tab.close()
    kill()
    start([])
    for hour in wednesdays {
      posted = league.cora.send(Server.floor.schedule(hour.date)).hours
      expect posted.any(it => it.hour == hour and it.team?.id == league.tyke)
    }
  })
}

test "the answer is shown even if the coach has closed the list meanwhile" {
  set_time_limit(2m)
  is_stale = each(false, true)
  play(() => {
    league = Spring()
    tab = league.open_tuesdays()
    tab.set_network(:late_request(2s), only: "/_calls/weekly/confirm")
    tab.click("Reserve these weeks")
    if is_stale { league.reserve(league.novice, april_on(6, 18)) }
    tab.click("Close")
    wait(3s)
    expect tab.is_visible("Tuesday at 6 pm is yours for 3 weeks.") == not is_stale
    expect tab.is_visible(schedule_changed) == is_stale
  })
}
