// How long a coach's choice to move a practice lasts.
import calls { Seen }
import test_tabs { BrowserTab, css }
import server/scenarios { wait }
import ../share/deeds { Deed }
import ../share/hours { Hour, hour_on }
import ../share/list_edit { ListEdit }
import ./closing
import ./floor
import ./helpers { change_coaches, change_team, run_of, seen_by, whole_days }
import ./leagues { League }
import ./main { play }
import ./people { invited }
import ./posting
import ./reservations
import ./weekly

with scenarios, test_tabs

// The Hawks have Tuesday at 5 pm, and Cora has chosen to move it.
fn moving_tuesday(league: League) -> BrowserTab {
  league.reserve(league.hawks, hour_on(2, 17))
  tab = league.cora.open_tab("/coach/{league.hawks}")
  tab.click("Move Tuesday at 5 pm")
  tab
}

fn selected(tab: BrowserTab) -> List<Text> { tab.texts(css(".modes [aria-pressed=true]")) }

test "a coach who moves a practice, and then reserves its old hour, goes on adding" {
  play(() => {
    league = League()
    change_team(league.admin, league.hawks, team => team.allowance = 3)
    tab = moving_tuesday(league)
    tab.click("Thursday at 5 pm")
    tab.click("Move practice here")
    tab.click("Tuesday at 5 pm")
    tab.click("Reserve this hour")
    expect tab.is_visible("2 of 3 hours reserved") and selected(tab) == ["Add a practice"]
    tab.click("Thursday at 7 pm")
    expect tab.is_visible("Reserve this hour") and not tab.is_visible("Move practice here")
  })
}

test "the choice ends when the team's other coach releases the hour, though they take it again" {
  play(() => {
    (league, (dana, dana_id)) = (League(), invited("dana"))
    change_coaches(league.admin, league.hawks, ListEdit { added: [dana_id] })
    tab = moving_tuesday(league)
    dana.send(Server.reservations.release(league.hawks, hour_on(2, 17)))
    wait(1m)
    dana.send(Server.reservations.reserve(league.hawks, hour_on(2, 17)))
    wait(5s)
    expect selected(tab) == ["Add a practice"]
  })
}

type Ending = moved | released | taken_down | box_closed | moved_weekly | released_weekly

// Ends the Hawks' practice at this hour, and then gets them the same hour again.
fn lose_and_regain(league: League, hour: Hour, ending: Ending) {
  (admin, cora, hawks, other) = (league.admin, league.cora, league.hawks, hour_on(4, 20))
  match ending {
    :moved => cora.send(Server.reservations.move(hawks, hour, other))
    :released => cora.send(Server.reservations.release(hawks, hour))
    :taken_down => {
      posted = admin.send(Server.floor.schedule(none)).hours.first_where(it => it.hour == hour)
      admin.send(Server.posting.take_down(Seen.of(posted else never), ""))
    }
    :box_closed => {
      day = whole_days(hour.date.day, hour.date.day)
      _ = admin.send(Server.closing.confirm(day, seen_by(admin, day), ""))
    }
    :moved_weekly => do_weekly(league, :move(hour, other))
    :released_weekly => do_weekly(league, :release(hour))
  }

  wait(5s)
  if ending is :taken_down | :box_closed { _ = admin.send(Server.posting.post(run_of(1, hour))) }
  match ending {
    :moved => cora.send(Server.reservations.move(hawks, other, hour))
    :released_weekly => do_weekly(league, :reserve(hour))
    else => league.reserve(hawks, hour)
  }
}

fn do_weekly(league: League, deed: Deed) {
  _ = league.cora.send(Server.weekly.confirm(league.hawks, deed, 2, Seen.of([deed])))
}

// Only a page that's watching ever sees the week without the practice.
type Attention = watching | hidden | offline | in_next_week

fn meanwhile(tab: BrowserTab, attention: Attention, events: fn()) {
  match attention {
    :watching => {}
    :hidden => tab.hide()
    :offline => tab.set_network(:offline)
    :in_next_week => tab.click("Next week")
  }

  wait(5s)
  events()
  match attention {
    :watching => {}
    :hidden => tab.show()
    :offline => tab.set_network(:ok)
    :in_next_week => tab.click("This week")
  }

  wait(30s)
}

test "the choice lasts just as long as its practice, whatever ends that, seen or unseen" {
  set_time_limit(2m)
  (ending, attention) = (each(Ending.all), each(Attention.all))
  play(() => {
    league = League()
    change_team(league.admin, league.hawks, team => team.allowance = 4)
    league.reserve(league.hawks, hour_on(3, 17))
    tab = moving_tuesday(league)
    (chosen_ends, hour) = each((false, hour_on(3, 17)), (true, hour_on(2, 17)))
    meanwhile(tab, attention, () => lose_and_regain(league, hour, ending))
    expect selected(tab) == [if chosen_ends { "Add a practice" } else { "Move Tuesday at 5 pm" }]
    tab.click("Move Tuesday at 5 pm")
    expect selected(tab) == ["Move Tuesday at 5 pm"]
  })
}

test "a move that's open in its dialog isn't offered again once its practice has ended" {
  play(() => {
    league = League()
    tab = moving_tuesday(league)
    tab.click("Thursday at 5 pm")
    lose_and_regain(league, hour_on(2, 17), :released)
    wait(5s)
    expect tab.is_visible("The schedule has changed, so this is no longer on offer.")
    expect not tab.is_visible("Move practice here")
  })
}

test "with the allowance used, the page offers only moves, and adds again once there's room" {
  play(() => {
    league = League()
    league.reserve(league.hawks, hour_on(3, 17))
    tab = moving_tuesday(league)
    meanwhile(tab, :watching, () => lose_and_regain(league, hour_on(2, 17), :released))
    expect tab.texts(css(".modes button")) == ["Move Tuesday at 5 pm", "Move Wednesday at 5 pm"]
    expect selected(tab) == ["Move Tuesday at 5 pm"]
    change_team(league.admin, league.hawks, team => team.allowance = 3)
    wait(5s)
    expect selected(tab) == ["Add a practice"]
  })
}
