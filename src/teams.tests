import test_tabs { css }
import server/scenarios { anonymous }
import ./account { joined, signed_in }
import ./helpers { change_coaches, change_team }
import ./main { play }
import ./people { invited }

with scenarios

test "a scheduler adds teams, which are listed youngest first" with test_tabs {
  play(() => {
    tab = signed_in("admin").open_tab("/teams")
    for name in ["U11 Novice", "U9 Tykes"] {
      tab.click("Add a team")
      tab.type("Name", name)
      tab.click("Save")
    }

    expect tab.texts(css("tbody .team")) == ["U9 Tykes", "U11 Novice"]
  })
}

test "a new team gets the coach that was picked for it, and the next starts with none"
    with test_tabs {
  play(() => {
    _ = joined("cora")
    tab = signed_in("admin").open_tab("/teams")
    for name in ["Hawks", "Otters"] {
      tab.click("Add a team")
      tab.type("Name", name)
      if name == "Hawks" {
        tab.type("Coached by", "cor")
        tab.click("cora (cora@example.com)")
      }

      tab.click("Save")
    }

    expect tab.texts(css("tbody td:nth-child(2)")) == ["cora", "No coach yet"]
  })
}

test "a taken name and an impossible allowance are explained" with test_tabs {
  play(() => {
    admin = signed_in("admin")
    _ = admin.send(Server.teams.add([], TeamDetails { name: "Hawks" }))
    tab = admin.open_tab("/teams")
    tab.click("Add a team")
    tab.type("Name", " hawks")
    tab.type("Hours a week", "21")
    tab.click("Save")
    expect tab.is_visible("Choose from 0 to 20 hours.")
    tab.type("Hours a week", "3")
    tab.click("Save")
    expect tab.is_visible("Another team has that name.")
  })
}

test "a member can't add a team, and a visitor can't list them" {
  play(() => {
    adding = Server.teams.add([], TeamDetails { name: "Hawks" })
    expect joined("ann").send(adding) fails e and e.kind is :forbidden
    expect anonymous().send(Server.teams.list()) fails e and e.kind is :signed_out
  })
}

test "a scheduler gives a team a coach and a larger allowance" with test_tabs {
  play(() => {
    (admin, cora) = (signed_in("admin"), joined("cora"))
    _ = admin.send(Server.teams.add([], TeamDetails { name: "Hawks" }))
    tab = admin.open_tab("/teams")
    expect tab.texts(css("tbody td")) == ["Hawks", "No coach yet", "2 hours a week", "Edit"]
    tab.click("Edit Hawks")
    tab.type("Hours a week", "3")
    tab.type("Coached by", "cor")
    tab.click("cora (cora@example.com)")
    tab.click("Save")
    expect tab.texts(css("tbody td")) == ["Hawks", "cora", "3 hours a week", "Edit"]
    expect not cora.open_tab("/teams").is_visible("Edit Hawks")
  })
}

test "a coach can't raise their own allowance" {
  play(() => {
    (cora, cora_id) = invited("cora")
    id = signed_in("admin").send(Server.teams.add([cora_id], TeamDetails { name: "Hawks" }))
    expect change_team(cora, id, team => team.allowance = 9) fails e and e.kind is :forbidden
  })
}

test "a coach has to have an account, and leaves the team if their invitation is withdrawn" {
  play(() => {
    admin = signed_in("admin")
    admin.send(Server.people.invite("Cora", "cora@example.com", :member))
    cora_id = (admin.send(Server.people.list()).first_where(it => it.is_invited) else never).id
    id = admin.send(Server.teams.add([cora_id], TeamDetails { name: "Hawks" }))
    admin.send(Server.people.withdraw(cora_id))
    expect admin.send(Server.teams.list())[0].coaches.is_empty()
    expect change_coaches(admin, id, ListEdit { added: [cora_id] }) fails e
      and e.message == "One of those coaches no longer has an account."
  })
}
