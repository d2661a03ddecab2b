import test_tabs { css, open_tab }
import server/scenarios
import ./account { join_by_form }
import ./helpers { change_team, parent_of }
import ./leagues { League }
import ./main { play }

with scenarios

test "a new parent starts a household, and adds, edits and removes a child" with test_tabs {
  play(() => {
    (_, tab) = (League(), open_tab("/household"))
    join_by_form(tab, "ann")
    tab.type("Household name", "Hil")
    tab.click("Start")
    tab.click("Rename")
    tab.type("Household name", "Hill")
    tab.click("Save")
    expect tab.texts(css("h1")) == ["Hill"]

    tab.click("Add a child")
    tab.type("Name", " ")
    for team in ["Hawks", "Pines"] { tab.click(team) }
    tab.click("Save")
    expect tab.is_visible("Enter a name of up to 60 characters.")
    tab.type("Name", "Ava")
    tab.click("Save")
    expect tab.texts(css(".children :is(strong, .team)")) == ["Ava", "Hawks", "Pines"]

    tab.click("Edit Ava")
    tab.click("Hawks")
    tab.click("Save")
    expect tab.texts(css(".children .team")) == ["Pines"]
    tab.click("Remove Ava")
    tab.click("Yes, remove")
    expect tab.is_visible("You haven't added any children yet.")
  })
}

test "a team that has stopped playing is offered only for a child who is still on it"
    with test_tabs {
  play(() => {
    league = League()
    hill = parent_of("Hill", [("Ava", league.hawks)])
    change_team(league.admin, league.hawks, team => team.is_playing = false)
    tab = hill.open_tab("/household")
    tab.click("Add a child")
    expect tab.texts(css(".choice")) == ["Otters", "Pines"]
    tab.click("Cancel")
    tab.click("Edit Ava")
    expect tab.is_checked("Hawks")
  })
}
