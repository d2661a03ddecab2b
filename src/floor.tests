import test_tabs { css }
import server/scenarios { move_clock }
import ../share/hours { hour_on }
import ./account { joined, signed_in }
import ./helpers { run_of }
import ./leagues { League }
import ./main { play }
import ./posting

with scenarios, test_tabs

test "a scheduler posts two weeks of hours, and each shows on its day" {
  play(() => {
    admin = signed_in("admin")
    _ = admin.send(Server.posting.post(run_of(1, hour_on(11, 19))))
    tab = admin.open_tab("/floor")
    expect tab.is_visible("No hours have been posted for this week.")
    tab.click("Post hours")
    tab.type("Last day", "2027-03-14")
    tab.type("Starting at", "5:30 pm")
    tab.type("Hours a day", "2")
    tab.type("Break between", "15 min")
    tab.click("Post")
    expect tab.is_visible("Tick a day that falls between those dates.")
    tab.click("Thu")
    tab.click("Post")
    expect tab.is_visible("Posted 3 hours. Left out 1 that overlapped others.")
    expect tab.texts(css(".day:not(.closed) :is(h3, time)"))
      == ["Thursday Mar 4", "5:30 pm", "6:45 pm"]

    tab.click("Next week")
    expect tab.is_visible("Mar 8 – Mar 14")
    expect tab.texts(css(".day:not(.closed) :is(h3, time)"))
      == ["Thursday Mar 11", "5:30 pm", "7 pm"]
    tab.click("This week")
    expect tab.is_visible("Mar 1 – Mar 7")
  })
}

test "a member sees which hours have gone by, and has no button to post more" {
  play(() => {
    _ = signed_in("admin").send(Server.posting.post(run_of(2, hour_on(1, 17))))
    move_clock(13h + 30m)  // to 5:30 pm
    tab = joined("ann").open_tab("/floor")
    expect tab.texts(css(".tile > *")) == ["5 pm", "Unused", "6 pm", "Open"]
    expect not tab.is_visible("Post hours") and not tab.is_visible("Take down Monday at 6 pm")
  })
}

test "clearing some days leaves their reserved and past hours, and every other day" {
  play(() => {
    league = League()
    league.reserve(league.hawks, hour_on(3, 19))
    move_clock(37h + 1m)  // to 5:01 pm on Tuesday
    tab = league.admin.open_tab("/floor")
    tab.click("Take down Thursday at 6 pm")
    tab.click("Clear open hours")
    tab.type("Last day", "2027-03-03")
    tab.click("Clear them")
    expect tab.is_visible("Took down 6 open hours.")
    expect tab.texts(css(".day:not(.closed) :is(h3 small, time)"))
      == ["Mar 2", "5 pm", "Mar 3", "7 pm", "Mar 4", "5 pm", "7 pm", "8 pm"]
  })
}

test "a scheduler is told of both the hours that overlapped and those that had passed" {
  play(() => {
    move_clock(13h + 30m)  // to 5:30 pm
    admin = signed_in("admin")
    _ = admin.send(Server.posting.post(run_of(1, hour_on(1, 19))))
    tab = admin.open_tab("/floor")
    for button in ["Post hours", "Mon", "Post"] { tab.click(button) }
    expect tab.is_visible(
      "Posted 2 hours. Left out 1 that overlapped others. Left out 1 that had passed."
    )
    expect tab.texts(css(".day:not(.closed) :is(h3, time)"))
      == ["Monday Mar 1", "6 pm", "7 pm", "8 pm"]
  })
}
