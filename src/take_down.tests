// A scheduler takes an hour down from a Floor that has been open while the schedule changed.
import test_tabs { BrowserTab, css }
import server/scenarios { wait }
import ../share/hours { hour_on }
import ./main { play }
import ./reservations
import ./small_league { League, parent_of }

with scenarios, test_tabs

fn is_told_of_change(office: BrowserTab) -> Bool {
  office.screen().contains("this has changed since you")
}

test "hours that were released and reserved ten minutes ago come down at the first try" {
  play(() => {
    (league, five, six) = (League(), hour_on(2, 17), hour_on(2, 18))
    hill = parent_of("Hill", [("Ava", league.hawks)])
    league.reserve(league.otters, five)
    office = league.admin.open_tab("/floor")
    league.otto.send(Server.reservations.release(league.otters, five))
    league.reserve(league.hawks, six)
    wait(10m)
    office.click("Take down Tuesday at 5 pm")
    expect league.holder(five) == "not posted"
    office.click("Take down Tuesday at 6 pm")
    office.click("Take it down")
    expect league.holder(six) == "not posted" and not is_told_of_change(office)
    expect hill.open_tab("/").texts(css(".changes li"))
      == ["Hawks: the league canceled Tuesday at 6 pm."]
  })
}

test "if an hour changes teams under its dialog, the scheduler is told and confirms again" {
  play(() => {
    (league, six) = (League(), hour_on(2, 18))
    league.reserve(league.hawks, six)
    office = league.admin.open_tab("/floor")
    office.click("Take down Tuesday at 6 pm")
    league.cora.send(Server.reservations.release(league.hawks, six))
    league.reserve(league.otters, six)
    wait(5s)
    office.click("Take it down")
    expect league.holder(six) == "Otters" and is_told_of_change(office)
    expect office.is_visible(css("dialog", showing: "This cancels a practice for Otters."))
    office.click("Take it down")
    expect league.holder(six) == "not posted"
  })
}
