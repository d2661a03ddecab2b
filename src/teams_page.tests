// Two schedulers edit one team at the same time.
import test_tabs { BrowserTab, css }
import server/scenarios { wait }
import ./account { signed_in }
import ./main { play }
import ./people { invited }
import ./teams { TeamDetails }

with scenarios, test_tabs

// The admin and Sam each have "Edit" open for Tyke, which has 1 hour a week.
fn both_editing(coach_ids: List<Text>) -> (Text, BrowserTab, BrowserTab) {
  (admin, (sam, _)) = (signed_in("admin"), invited("sam", :scheduler))
  tyke = admin.send(Server.teams.add(TeamDetails { name: "Tyke", allowance: 1, coach_ids }))
  (mine, theirs) = (admin.open_tab("/teams"), sam.open_tab("/teams"))
  for tab in [mine, theirs] { tab.click("Edit Tyke") }
  (tyke, mine, theirs)
}

fn add_coach(tab: BrowserTab, name: Str) {
  tab.type("Coached by", name)
  tab.click("{name} ({name}@example.com)")
}

fn remove_coach(tab: BrowserTab, name: Str) {
  tab.click(css(".chip-remove[aria-label*='({name}@example.com)']"))
}

test "a coach who was removed doesn't come back when another scheduler adds someone" {
  play(() => {
    ((cora, cora_id), _) = (invited("cora"), invited("dana"))
    (tyke, mine, theirs) = both_editing([cora_id])
    add_coach(mine, "dana")
    remove_coach(theirs, "cora")
    theirs.click("Save")
    wait(5s)
    mine.click("Save")
    expect mine.count(css("dialog")) == 0
    expect mine.texts(css("tbody td")) == ["Tyke", "dana", "1 hour a week", "Edit"]
    expect cora.open_tab("/coach/{tyke}").is_visible("You don't coach that team.")
  })
}

test "a clash is over the hours alone, and both schedulers' changes to the coaches stand" {
  play(() => {
    ids = ["cora", "otto", "dana", "eli"].map(name => invited(name).1)
    (_, mine, theirs) = both_editing(ids[..2].list())
    remove_coach(mine, "otto")
    add_coach(mine, "dana")
    mine.type("Hours a week", "2")
    remove_coach(theirs, "cora")
    for name in ["dana", "eli"] { add_coach(theirs, name) }
    theirs.type("Hours a week", "3")
    theirs.click("Save")
    wait(5s)
    mine.click("Save")
    expect mine.count("Keep mine") == 1 and not mine.screen().contains("Coach ids")
    mine.click("Keep mine")
    mine.click("Save")
    expect mine.texts(css("tbody td")) == ["Tyke", "dana, eli", "2 hours a week", "Edit"]
  })
}
