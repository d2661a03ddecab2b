import test_tabs { css }
import server/scenarios { anonymous }
import ./account { joined, signed_in }
import ./main { play }

with scenarios

test "a scheduler adds teams, which are listed youngest first" with test_tabs {
  play(() => {
    tab = signed_in("admin").open_tab("/teams")
    for name in ["U11 Novice", "U9 Tykes"] {
      tab.click("Add a team")
      tab.type("Name", name)
      tab.click("Save")
    }

    expect tab.texts(css("tbody .team")) == ["U9 Tykes", "U11 Novice"]
  })
}

test "a taken name and an impossible allowance are explained" with test_tabs {
  play(() => {
    admin = signed_in("admin")
    _ = admin.send(Server.teams.add(TeamDetails { name: "Hawks" }))
    tab = admin.open_tab("/teams")
    tab.click("Add a team")
    tab.type("Name", " hawks")
    tab.type("Hours a week", "21")
    tab.click("Save")
    expect tab.is_visible("Choose from 0 to 20 hours.")
    tab.type("Hours a week", "3")
    tab.click("Save")
    expect tab.is_visible("Another team has that name.")
  })
}

test "a member can't add a team, and a visitor can't list them" {
  play(() => {
    adding = Server.teams.add(TeamDetails { name: "Hawks" })
    expect joined("ann").send(adding) fails e and e.kind is :forbidden
    expect anonymous().send(Server.teams.list()) fails e and e.kind is :signed_out
  })
}
