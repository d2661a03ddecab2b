// A scheduler takes an hour down from a Floor that has been open while the schedule changed.
import test_tabs { BrowserTab, css }
import server/scenarios { wait }
import ../share/hours { Hour, hour_on }
import ./helpers { parent_of, practice_notes_shown }
import ./leagues { League }
import ./main { play }
import ./reservations

with scenarios, test_tabs

fn is_told_of_change(office: BrowserTab) -> Bool {
  office.screen().contains("this has changed since you")
}

test "hours that were released and reserved ten minutes ago come down at the first try" {
  play(() => {
    (league, five, six) = (League(), hour_on(2, 17), hour_on(2, 18))
    hill = parent_of("Hill", [("Ava", league.hawks)])
    league.reserve(league.otters, five)
    office = league.admin.open_tab("/floor")
    league.otto.send(Server.reservations.release(league.otters, five))
    league.reserve(league.hawks, six)
    wait(10m)
    office.click("Take down Tuesday at 5 pm")
    expect league.holder(five) == "not posted"
    office.click("Take down Tuesday at 6 pm")
    office.click("Take it down")
    expect league.holder(six) == "not posted" and not is_told_of_change(office)
    expect practice_notes_shown(hill) == ["Hawks: the league canceled Tuesday at 6 pm."]
  })
}

test "if an hour changes teams under its dialog, the scheduler is told and confirms again" {
  play(() => {
    (league, six) = (League(), hour_on(2, 18))
    league.reserve(league.hawks, six)
    office = league.admin.open_tab("/floor")
    office.click("Take down Tuesday at 6 pm")
    league.cora.send(Server.reservations.release(league.hawks, six))
    league.reserve(league.otters, six)
    wait(5s)
    office.click("Take it down")
    expect league.holder(six) == "Otters" and is_told_of_change(office)
    expect office.is_visible(css("dialog", showing: "This cancels a practice for Otters."))
    office.click("Take it down")
    expect league.holder(six) == "not posted"
  })
}

type Holder = open | hawks | otters

// Has the coaches release and reserve the hour as needed, and returns whether it changed hands.
fn give(league: League, hour: Hour, to: Holder) -> Bool {
  was = league.holder(hour).lower_ascii()
  if was == to.name { return false }
  if was == "hawks" {
    league.cora.send(Server.reservations.release(league.hawks, hour))
  }

  if was == "otters" {
    league.otto.send(Server.reservations.release(league.otters, hour))
  }

  if to is :hawks { league.reserve(league.hawks, hour) }
  if to is :otters { league.reserve(league.otters, hour) }
  true
}

test "a confirmation is stopped just if the hour changed hands after its dialog opened" {
  set_time_limit(5m)
  (first, at_press) = (each(Holder.all), each(Holder.all))
  play(() => {
    (league, hour) = (League(), hour_on(2, 18))
    _ = give(league, hour, first)
    office = league.admin.open_tab("/floor")
    _ = give(league, hour, at_press)
    wait(5s)
    office.click("Take down Tuesday at 6 pm")
    if at_press is not :open {
      var has_changed = false
      for _ in 0..2 {
        if give(league, hour, each(Holder.all)) { has_changed = true }
        wait(5s)
      }

      shown = league.holder(hour)
      if has_changed {
        office.click("Take it down")
        expect league.holder(hour) == shown and is_told_of_change(office)
      }

      expect office.is_visible(css("dialog", showing: "a practice for {shown}."))
        == (shown != "open")
      office.click("Take it down")
    }

    expect league.holder(hour) == "not posted" and not is_told_of_change(office)
  })
}

test "a team that takes the hour as the scheduler's request is on its way keeps it, until the next" {
  play(() => {
    (league, hour) = (League(), hour_on(2, 18))
    is_reserved = give(league, hour, each(Holder.open, :hawks))
    office = league.admin.open_tab("/floor")
    office.set_network(:late_request(2s))
    office.click("Take down Tuesday at 6 pm")
    if is_reserved { office.click("Take it down") }
    _ = give(league, hour, :otters)
    wait(5s)
    expect league.holder(hour) == "Otters" and is_told_of_change(office)
    if not is_reserved { office.click("Take down Tuesday at 6 pm") }
    office.click("Take it down")
    expect league.holder(hour) == "not posted"
  })
}

test "a change of team that comes with the answer to an earlier press stops the dialog too" {
  play(() => {
    (league, hour) = (League(), hour_on(2, 18))
    league.reserve(league.hawks, hour)
    office = league.admin.open_tab("/floor")
    office.set_network(:late_reply(3s))
    office.click("Take down Tuesday at 5 pm")
    office.click("Take down Tuesday at 6 pm")
    _ = give(league, hour, :otters)
    wait(10s)
    office.click("Take it down")
    expect league.holder(hour) == "Otters" and is_told_of_change(office)
  })
}

test "a reason of 201 characters is refused, and the scheduler can then keep the hour" {
  play(() => {
    (league, hour) = (League(), hour_on(2, 18))
    hill = parent_of("Hill", [("Ava", league.hawks)])
    league.reserve(league.hawks, hour)
    office = league.admin.open_tab("/floor")
    office.click("Take down Tuesday at 6 pm")
    office.type("What should they be told?", "a".repeat(201))
    office.click("Take it down")
    expect office.is_visible("Keep it to 200 characters.")
    office.click("Keep it")
    expect office.count(css("dialog")) == 0 and league.holder(hour) == "Hawks"
    expect practice_notes_shown(hill).is_empty()
  })
}
