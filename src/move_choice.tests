// How long a coach's choice to move a practice lasts.
import test_tabs { BrowserTab, css }
import server/scenarios { wait }
import ../share/hours { hour_on }
import ../share/list_edit { ListEdit }
import ./main { play }
import ./people { invited }
import ./reservations
import ./small_league { League }
import ./teams { change_coaches, change_team }

with scenarios, test_tabs

// The Hawks have Tuesday at 5 pm, and Cora has chosen to move it.
fn moving_tuesday(league: League) -> BrowserTab {
  league.reserve(league.hawks, hour_on(2, 17))
  tab = league.cora.open_tab("/coach/{league.hawks}")
  tab.click("Move Tuesday at 5 pm")
  tab
}

fn selected(tab: BrowserTab) -> List<Text> { tab.texts(css(".modes [aria-pressed=true]")) }

test "a coach who moves a practice, and then reserves its old hour, goes on adding" {
  play(() => {
    league = League()
    change_team(league.admin, league.hawks, team => team.allowance = 3)
    tab = moving_tuesday(league)
    tab.click("Thursday at 5 pm")
    tab.click("Move practice here")
    tab.click("Tuesday at 5 pm")
    tab.click("Reserve this hour")
    expect tab.is_visible("2 of 3 hours reserved") and selected(tab) == ["Add a practice"]
    tab.click("Thursday at 7 pm")
    expect tab.is_visible("Reserve this hour") and not tab.is_visible("Move practice here")
  })
}

test "the choice ends when the team's other coach releases the hour, though they take it again" {
  play(() => {
    (league, (dana, dana_id)) = (League(), invited("dana"))
    change_coaches(league.admin, league.hawks, ListEdit { added: [dana_id] })
    tab = moving_tuesday(league)
    dana.send(Server.reservations.release(league.hawks, hour_on(2, 17)))
    wait(1m)
    dana.send(Server.reservations.reserve(league.hawks, hour_on(2, 17)))
    wait(5s)
    expect selected(tab) == ["Add a practice"]
  })
}
