// The dialog in which a scheduler closes the box.
import test_tabs { BrowserTab, css }
import server/scenarios { TestClient, becomes_true, kill, move_clock, start, wait }
import ../share/hours { hour_on, march }
import ../share/refusals { schedule_changed }
import ./account { signed_in }
import ./closing
import ./helpers {
  confirm_just_after, parent_of, practice_notes_of, practice_notes_shown, run_of, seen_by,
  starts_on, whole_days,
}
import ./leagues { busy_spring }
import ./main { play }
import ./people { invited }
import ./posting { Pattern }
import ./reservations
import ./teams { TeamDetails }

with scenarios, test_tabs

const confirm = "Confirm closure"
const reason = "What should families be told?"
const midnight = "Midnight"

fn open_dialog(scheduler: TestClient) -> BrowserTab {
  tab = scheduler.open_tab("/floor")
  tab.click("Close the box")
  tab
}

// Each end is a day of March and a time.
fn choose(tab: BrowserTab, first: (Int, Str), last: (Int, Str)) {
  tab.type("First day", "{march(first.0)}")
  tab.type("First time", first.1)
  tab.type("Last day", "{march(last.0)}")
  tab.type("Last time", last.1)
}

fn ready_for_tuesday(scheduler: TestClient) -> BrowserTab {
  tab = open_dialog(scheduler)
  choose(tab, (2, "6 am"), (2, midnight))
  tab.type(reason, "The roof is leaking.")
  tab
}

fn chosen(tab: BrowserTab) -> List<Text> {
  ["First day", "First time", "Last day", "Last time"].map(label => tab.value(label))
}

fn rows(tab: BrowserTab) -> List<Text> {
  tab.texts(css(".canceled tbody td")).chunks(3).map(cells => cells.join(" | "))
}

const novice_note = "Novice: the league canceled Tuesday at 5 pm. The roof is leaking."
const tyke_note = "Tyke: the league canceled Tuesday at 6 pm. The roof is leaking."

test "a scheduler closes a day, its families are told, and its teams get their allowance back" {
  set_time_limit(2m)
  play(() => {
    league = busy_spring()
    tab = open_dialog(league.admin)
    expect chosen(tab) == ["2027-03-01", "360", "2027-03-01", "1440"]
    expect tab.is_visible("No hours would be taken down.") and not tab.is_visible(confirm)
    choose(tab, (2, "6 am"), (2, midnight))
    expect tab.is_visible("This would take down 4 hours and cancel 2 practices.")
    expect rows(tab) == ["Tue, Mar 2 | 5 pm | Novice", "Tue, Mar 2 | 6 pm | Tyke"]
    tab.type(reason, "The roof is leaking.")
    tab.press_in(reason, "enter")
    expect starts_on(league.hill, 2).size == 4

    tab.click(confirm)
    expect tab.is_visible("Took down 4 hours and canceled 2 practices.")
    expect tab.count(css("dialog")) == 0
    expect tab.texts(css(".day:not(.closed) :is(h3 small, time)"))
      == ["Mar 4", "5 pm", "6 pm", "7 pm", "8 pm"]
    expect practice_notes_shown(league.sky) == [tyke_note]
    expect practice_notes_shown(league.hill) == [novice_note, tyke_note]
    expect league.hill.open_tab("/").count(css(".trip")) == 0
    league.reserve(league.tyke, hour_on(4, 18))
  })
}

test "a closure starts as the whole of the week's Monday, or of today if that's later" {
  set_time_limit(2m)
  play(() => {
    league = busy_spring()
    move_clock(41h)  // to 9 pm on Tuesday, when it's Wednesday in UTC
    tab = league.admin.open_tab("/floor")
    for (week, day) in [
      ("2027-03-11", "2027-03-08"), ("2027-03-04", "2027-03-02"), ("2027-02-22", "2027-03-02"),
    ] {
      tab.visit("/floor?week={week}")
      tab.click("Close the box")
      expect chosen(tab) == [day, "360", day, "1440"] and tab.value(reason) == ""
      tab.type("Last time", "7 pm")
      tab.type(reason, "Never mind.")
      tab.click("Cancel")
    }
  })
}

test "closing part of an evening shortens a family's trip" {
  set_time_limit(2m)
  play(() => {
    league = busy_spring()
    tab = open_dialog(league.admin)
    choose(tab, (2, "7 pm"), (2, midnight))
    expect tab.is_visible("This would take down 2 hours and cancel no practices.")
    choose(tab, (2, "6 pm"), (2, "7 pm"))
    expect tab.is_visible("This would take down 1 hour and cancel 1 practice.")
    expect rows(tab) == ["Tue, Mar 2 | 6 pm | Tyke"]
    tab.type("Last time", "7:15 pm")
    expect tab.is_visible("This would take down 2 hours and cancel 1 practice.")
    tab.click(confirm)
    expect tab.is_visible("Took down 2 hours and canceled 1 practice.")
    expect starts_on(league.hill, 2) == [17, 20]
    expect league.hill.open_tab("/").texts(css(".when > *")) == ["Tuesday Mar 2", "5 pm to 6 pm"]
  })
}

test "a closure over three weeks, with no reason, leaves a note in just its practice's week" {
  set_time_limit(2m)
  play(() => {
    league = busy_spring()
    tab = open_dialog(league.admin)
    choose(tab, (4, "7:30 pm"), (16, "8 pm"))
    expect rows(tab) == ["Tue, Mar 9 | 6 pm | Novice"]
    tab.click(confirm)
    expect tab.is_visible("Took down 13 hours and canceled 1 practice.")
    expect [1, 8, 15].map(day => practice_notes_shown(league.hill, "/?week={march(day)}"))
      == [[], ["Novice: the league canceled Tuesday at 6 pm."], []]
    expect [1, 8, 15].all(day => practice_notes_shown(league.sky, "/?week={march(day)}").is_empty())
  })
}

test "a closure that would be refused says why, and can't be confirmed" {
  set_time_limit(2m)
  play(() => {
    league = busy_spring()
    tab = open_dialog(league.admin)
    for (first, last, message) in [
      ((2, "6 am"), (16, "6 am"), "A closure can cover up to 14 dates."),
      ((2, "7 pm"), (2, "7 pm"), "A closure has to end after it begins."),
      ((4, "6 am"), (2, midnight), "A closure has to end after it begins."),
    ] {
      choose(tab, first, last)
      expect tab.is_visible(message) and not tab.is_visible(confirm)
    }

    tab.type("Last day", "")
    expect tab.is_visible("Choose a first day and a last day.") and not tab.is_visible(confirm)
    choose(tab, (2, "6 am"), (15, midnight))
    expect tab.is_visible("This would take down 16 hours and cancel 3 practices.")
    tab.type(reason, "é".repeat(201))
    expect tab.is_visible("Keep it to 200 characters.") and tab.is_disabled(confirm)
    tab.type(reason, "é".repeat(200))
    expect starts_on(league.hill, 2).size == 4
    tab.click(confirm)
    expect tab.is_visible("Took down 16 hours and canceled 3 practices.")
  })
}

test "hours can be posted where the box was closed, and a note stays until its team is back" {
  set_time_limit(2m)
  play(() => {
    league = busy_spring()
    ready_for_tuesday(league.admin).click(confirm)
    expect league.admin.send(Server.posting.post(run_of(4, hour_on(2, 17)))).added == 4
    expect league.hill.open_tab("/floor").texts(css(".day:nth-child(2) .tile span"))
      == ["Open", "Open", "Open", "Open"]
    expect practice_notes_shown(league.hill) == [novice_note, tyke_note]
    league.reserve(league.tyke, hour_on(2, 18))
    expect practice_notes_shown(league.hill) == [novice_note]
  })
}

test "a coach and a parent aren't offered it" {
  play(() => {
    league = busy_spring()
    for member in [league.cora, league.hill] {
      tab = member.open_tab("/floor")
      expect tab.is_visible("2 of 8 hours reserved") and not tab.is_visible("Close the box")
    }
  })
}

test "if a team takes an hour first, nothing changes until the scheduler confirms the new list" {
  set_time_limit(2m)
  play(() => {
    league = busy_spring()
    tab = ready_for_tuesday(league.admin)
    confirm_just_after(tab, confirm, () => league.reserve(league.novice, hour_on(2, 19)))
    expect tab.is_visible(schedule_changed)
    expect starts_on(league.hill, 2).size == 4 and practice_notes_of(league.hill, 2).is_empty()
    expect rows(tab)
      == ["Tue, Mar 2 | 5 pm | Novice", "Tue, Mar 2 | 6 pm | Tyke", "Tue, Mar 2 | 7 pm | Novice"]
    tab.click(confirm)
    expect tab.is_visible("Took down 4 hours and canceled 3 practices.")
    expect practice_notes_shown(league.hill)
      == [novice_note, tyke_note, novice_note.replace("5 pm", "7 pm")]
  })
}

test "the first practice in a closure that had none stops it too" {
  set_time_limit(2m)
  play(() => {
    league = busy_spring()
    tab = open_dialog(league.admin)
    choose(tab, (4, "6 am"), (4, midnight))
    confirm_just_after(tab, confirm, () => league.reserve(league.novice, hour_on(4, 19)))
    expect tab.is_visible(schedule_changed) and starts_on(league.hill, 4).size == 4
    tab.type("Last time", "7 pm")
    expect not tab.is_visible(schedule_changed)
    tab.click(confirm)
    expect starts_on(league.hill, 4) == [19, 20]
  })
}

test "if another scheduler posts an hour first, that goes too" {
  set_time_limit(2m)
  play(() => {
    (league, (clerk, _)) = (busy_spring(), invited("clerk", :scheduler))
    tab = ready_for_tuesday(league.admin)
    confirm_just_after(
      tab,
      confirm,
      () => _ = clerk.send(Server.posting.post(run_of(1, hour_on(2, 21)))),
    )
    expect tab.is_visible("Took down 5 hours and canceled 2 practices.")
    expect starts_on(league.hill, 2).is_empty()
  })
}

test "if another scheduler closes the box first, their reason stays, and nothing is left to confirm" {
  set_time_limit(2m)
  play(() => {
    (league, (clerk, _)) = (busy_spring(), invited("clerk", :scheduler))
    tab = ready_for_tuesday(league.admin)
    tab.set_network(:late_request(2s))
    tab.click(confirm)
    closure = whole_days(2, 2)
    _ = clerk.send(Server.closing.confirm(closure, seen_by(clerk, closure), "A storm."))
    expect becomes_true(10s, () => tab.is_visible(schedule_changed))
    expect tab.is_visible("No hours would be taken down.") and not tab.is_visible(confirm)
    expect practice_notes_shown(league.sky)
      == ["Tyke: the league canceled Tuesday at 6 pm. A storm."]
  })
}

test "a scheduler whose reply is lost is told of what was taken down" {
  set_time_limit(2m)
  play(() => {
    league = busy_spring()
    tab = ready_for_tuesday(league.admin)
    tab.set_network(:lost_reply(1), only: "/_calls/closing/confirm")
    tab.click(confirm)
    expect becomes_true(30s, () => tab.is_visible("Took down 4 hours and canceled 2 practices."))
    expect tab.count(css("dialog")) == 0
  })
}

// Seven teams share all 18 hours of each day from March 8 to March 21. Each name is 29 of this
// character and a digit, and one household has a child on each.
fn fill_two_weeks(admin: TestClient, character: Str) -> TestClient {
  (coach, coach_id) = invited("cora")
  team_ids = List.filled_by(7, i => {
    name = "{character.repeat(29)}{i}"
    admin.send(Server.teams.add([copy coach_id], TeamDetails { name, allowance: 18 }))
  })

  _ = admin.send(Server.posting.post(Pattern { ..run_of(18, hour_on(8, 6)), last_day: march(21) }))
  for day in 8..=21 {
    for clock in 6..24 {
      coach.send(Server.reservations.reserve(team_ids[day % 7], hour_on(day, clock)))
    }
  }

  parent_of("Hill", team_ids.map(id => ("Ava", copy id)))
}

test "on a phone, a scheduler reads and cancels 252 practices, and the notes are saved" {
  set_time_limit(5m)
  play(() => {
    // W is the widest letter, and a control character takes the most room in a request.
    (admin, character) = (signed_in("admin"), each("W", "\u{1}"))
    hill = fill_two_weeks(admin, character)
    tab = admin.open_tab("/floor")
    tab.resize(390, 800)
    tab.click("Close the box")
    choose(tab, (8, "6 am"), (21, midnight))
    tab.type(reason, character.repeat(200))
    expect tab.is_visible("This would take down 252 hours and cancel 252 practices.")
    listed = rows(tab)
    expect listed.size == 252
    expect listed[0] == "Mon, Mar 8 | 6 am | {character.repeat(29)}1"
    expect listed[251] == "Sun, Mar 21 | 11 pm | {character.repeat(29)}0"
    expect tab.bounding_boxes(css("dialog :is(input, select, td, .team, footer button)"))
      .all(box => box.x >= 0.0 and box.x + box.width <= 390.0)
    expect not tab.overflows_horizontally(css("html, dialog, .canceled, .canceled td"))

    tab.scroll_by(css("dialog"), 0.0, 100_000.0)
    last = tab.bounding_box(css(".canceled tbody tr:last-of-type"))
    footer = tab.bounding_box(css("dialog footer"))
    expect 0.0 <= last.y <= footer.y - last.height and footer.y + footer.height <= 800.0
    tab.click(confirm)
    expect tab.is_visible("Took down 252 hours and canceled 252 practices.")

    tab.close()
    kill()
    start([])
    notes = practice_notes_of(hill, 8) + practice_notes_of(hill, 15)
    expect notes.size == 252 and notes.all(it => it.outcome == :canceled(character.repeat(200)))
    for day in 8..=21 { expect starts_on(hill, day).is_empty() }
  })
}

test "a double click doesn't confirm a list that its first click was stopped for" {
  set_time_limit(2m)
  play(() => {
    league = busy_spring()
    tab = ready_for_tuesday(league.admin)
    league.reserve(league.novice, hour_on(2, 19))
    wait(5s)
    tab.double_click(confirm)
    wait(5s)
    expect tab.is_visible(schedule_changed) and starts_on(league.hill, 2).size == 4
  })
}

test "the answer is shown even if the scheduler has changed the days or left meanwhile" {
  set_time_limit(2m)
  (is_stale, leaves) = (each(false, true), each(false, true))
  play(() => {
    league = busy_spring()
    tab = ready_for_tuesday(league.admin)
    tab.set_network(:late_request(2s), only: "/_calls/closing/confirm")
    tab.click(confirm)
    if is_stale { league.reserve(league.novice, hour_on(2, 19)) }
    if leaves { tab.click("Cancel") } else { tab.type("Last time", "7 pm") }
    wait(3s)
    expect tab.is_visible("Took down 4 hours and canceled 2 practices.") == not is_stale
    expect tab.is_visible(schedule_changed) == is_stale
    expect tab.count(css("dialog")) == Int(is_stale and not leaves)
  })
}
