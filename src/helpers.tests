// What the tests of several features share. A helper that only one file uses stays in that file.
// Scenes get their leagues from leagues.tests, their users from account.tests and people.tests, and
// their dates from share/hours.tests.
import calls { Edit, Seen }
import test_tabs { BrowserTab, css }
import time { Date }
import server/scenarios { TestClient, becomes_true, wait }
import ../share/floor_week { FloorHour, PracticeNote }
import ../share/hours { Hour, Weekday, march, midnight }
import ../share/league { ChildName, HouseholdName }
import ../share/list_edit { ListEdit }
import ../share/refusals { schedule_changed }
import ./account { joined }
import ./adults
import ./children { ChildDetails }
import ./closing { Booking, Closure }
import ./family_week
import ./floor
import ./households { OwnHousehold }
import ./posting { Pattern }
import ./teams { TeamDetails }

// ## Teams

pub fn change_team(scheduler: TestClient, id: Str, make_edit: fn(edit TeamDetails)) {
  seen = details_seen_by(scheduler, id)
  var changed = copy seen
  make_edit(edit changed)
  _ = scheduler.send(Server.teams.update(id, ListEdit {}, Edit.of(seen, changed)))
}

pub fn change_coaches(scheduler: TestClient, id: Str, coaches: ListEdit) {
  seen = details_seen_by(scheduler, id)
  _ = scheduler.send(Server.teams.update(id, coaches, Edit.of(seen, seen)))
}

fn details_seen_by(client: TestClient, id: Str) -> TeamDetails {
  (client.send(Server.teams.list()).first_where(it => it.tag.id == id) else never).details
}

// ## The floor

// Some hours in a row on one day.
pub fn run_of(hours_a_day: Int, first: Hour) -> Pattern {
  Pattern {
    first_day: first.date,
    last_day: first.date,
    weekdays: Weekday.all,
    first_start: first.start,
    hours_a_day,
  }
}

// From 6 am on one day of March to midnight at the end of another.
pub fn whole_days(first: Int, last: Int) -> Closure {
  Closure {
    first_day: march(first),
    first_time: 6 * 60,
    last_day: march(last),
    last_time: midnight,
  }
}

// The practices that the closure would cancel now, as the page sends them back.
pub fn seen_by(scheduler: TestClient, closure: Closure) -> Seen<List<Booking>> {
  shown = scheduler.send(Server.closing.preview(closure))
  Seen.of(shown.practices.map(it => Booking { hour: it.hour, team_id: it.team.id }))
}

// The Mondays of the first weeks, from March 1.
pub fn mondays(weeks: Size) -> List<Date> {
  List.filled_by(weeks, i => march(1).plus_days(7 * i) else never)
}

// Every hour that's posted in the first weeks.
pub fn whole_floor(client: TestClient, weeks: Size) -> List<FloorHour> {
  mondays(weeks).flat_map(monday => client.send(Server.floor.schedule(monday)).hours)
}

// The hours that are posted on a day of March, as 17 for 5 pm.
pub fn starts_on(client: TestClient, day: Int) -> List<Int> {
  posted = client.send(Server.floor.schedule(march(day))).hours
  posted.filter(it => it.hour.date == march(day)).map(it => it.hour.start / 60)
}

// Presses the button that confirms a list, and has something happen first. The page has either
// heard of that by the time of the press, or the confirmation is already on its way. In that case
// the network recovers either at once, or only after the answer.
pub fn confirm_just_after(tab: BrowserTab, button: Str, change: fn()) {
  if each(false, true) {
    change()
    wait(5s)
    tab.click(button)
  } else {
    tab.set_network(:late_request(2s))
    tab.click(button)
    change()
    wait(each(0s, 5s))
    tab.set_network(:ok)
  }

  expect becomes_true(10s, () => tab.is_visible(schedule_changed) or tab.count(css("dialog")) == 0)

  // A refusal has to outlast the refreshes that follow it.
  if tab.is_visible(schedule_changed) { wait(5s) }
}

// ## Households

// Someone who has joined and started a household. Each child is a name and a team's id.
pub fn parent_of(household: HouseholdName, players: List<(ChildName, Text)>) -> TestClient {
  parent = joined(household.lower_ascii())
  parent.send(Server.households.start(household))
  for (name, team_id) in players {
    parent.send(Server.children.add(ChildDetails { name, team_ids: [team_id] }))
  }

  parent
}

pub fn household_of(adult: TestClient) -> OwnHousehold {
  adult.send(Server.households.mine()) else panic("they have none")
}

pub fn new_code(adult: TestClient) -> Text {
  adult.send(Server.adults.invite())
  household_of(adult).invitation_code else panic("there's no invitation")
}

// Someone new, who has joined the host's household by its link.
pub fn guest_of(host: TestClient, name: Str) -> TestClient {
  guest = joined(name)
  guest.send(Server.adults.accept(new_code(host)))
  guest
}

// The practice notes that a parent is sent for the week of a day in March.
pub fn practice_notes_of(parent: TestClient, day: Int) -> List<PracticeNote> {
  parent.send(Server.family_week.mine(march(day)))?.changes else panic("they have a household")
}

// The practice notes on one of a parent's or a coach's screens.
pub fn practice_notes_shown(reader: TestClient, address: Str = "/") -> List<Text> {
  reader.open_tab(address).texts(css(".changes li"))
}
