// Two schedulers edit one team at the same time.
import test_tabs { BrowserTab, css }
import server/scenarios { wait }
import ./account { signed_in }
import ./main { play }
import ./people { invited }
import ./teams { TeamDetails }

with scenarios, test_tabs

// The admin and Sam each have "Edit" open for Tyke, which has 1 hour a week.
fn both_editing(coach_ids: List<Text>) -> (Text, BrowserTab, BrowserTab) {
  (admin, (sam, _)) = (signed_in("admin"), invited("sam", :scheduler))
  tyke = admin.send(Server.teams.add(coach_ids, TeamDetails { name: "Tyke", allowance: 1 }))
  (mine, theirs) = (admin.open_tab("/teams"), sam.open_tab("/teams"))
  for tab in [mine, theirs] { tab.click("Edit Tyke") }
  (tyke, mine, theirs)
}

fn add_coach(tab: BrowserTab, name: Str) {
  tab.type("Coached by", name)
  tab.click("{name} ({name}@example.com)")
}

fn remove_coach(tab: BrowserTab, name: Str) {
  tab.click(css(".chip-remove[aria-label*='({name}@example.com)']"))
}

test "a coach who was removed doesn't come back when another scheduler adds someone" {
  play(() => {
    ((cora, cora_id), _) = (invited("cora"), invited("dana"))
    (tyke, mine, theirs) = both_editing([cora_id])
    add_coach(mine, "dana")
    remove_coach(theirs, "cora")
    theirs.click("Save")
    wait(5s)
    mine.click("Save")
    expect mine.count(css("dialog")) == 0
    expect mine.texts(css("tbody td")) == ["Tyke", "dana", "1 hour a week", "Edit"]
    expect cora.open_tab("/coach/{tyke}").is_visible("You don't coach that team.")
  })
}

test "a clash is over the hours alone, and both schedulers' changes to the coaches stand" {
  play(() => {
    ids = ["cora", "otto", "dana", "eli"].map(name => invited(name).1)
    (_, mine, theirs) = both_editing(ids[..2].list())
    remove_coach(mine, "otto")
    add_coach(mine, "dana")
    mine.type("Hours a week", "2")
    remove_coach(theirs, "cora")
    for name in ["dana", "eli"] { add_coach(theirs, name) }
    theirs.type("Hours a week", "3")
    theirs.click("Save")
    wait(5s)
    mine.click("Save")
    expect mine.count("Keep mine") == 1 and not mine.screen().contains("Coach ids")
    mine.click("Keep mine")
    mine.click("Save")
    expect mine.texts(css("tbody td")) == ["Tyke", "dana, eli", "2 hours a week", "Edit"]
  })
}

test "a coach who is removed while another's name is being typed stays removed" {
  play(() => {
    ((_, cora_id), _) = (invited("cora"), invited("dana"))
    (_, mine, theirs) = both_editing([cora_id])
    mine.type("Coached by", "dana")
    remove_coach(theirs, "cora")
    theirs.click("Save")
    wait(5s)
    mine.click("dana (dana@example.com)")
    mine.click("Save")
    expect mine.texts(css("tbody td")) == ["Tyke", "dana", "1 hour a week", "Edit"]
  })
}

type Touch = leaves | changes | changes_and_undoes

// Whether someone coaches the team at first, and what each scheduler then does about that.
data Fate { name: Text, was_coach: Bool, mine: Touch, they_change: Bool }

fn every_fate() -> List<Fate> {
  var fates = List<Fate>()
  for was_coach in [false, true] {
    for mine in Touch.all {
      for they_change in [false, true] {
        fates.push(Fate { name: "coach{10 + fates.size}", was_coach, mine, they_change })
      }
    }
  }

  fates
}

fn switch_coach(tab: BrowserTab, name: Str, is_coach: Bool) {
  if is_coach { remove_coach(tab, name) } else { add_coach(tab, name) }
}

test "a coach is added or removed only if a scheduler chose that, however a clash is answered" {
  set_time_limit(5m)
  (answer, has_heard) = (each("", "Keep mine", "Use theirs"), each(true, false))
  play(() => {
    fates = every_fate()
    ids = Map.of(fates, fate => (copy fate.name, invited(fate.name).1))
    (_, mine, theirs) = both_editing(fates.filter(it => it.was_coach).map(it => ids[it.name]))
    for fate in fates {
      if fate.mine is not :leaves { switch_coach(mine, fate.name, fate.was_coach) }
      if fate.mine is :changes_and_undoes { switch_coach(mine, fate.name, not fate.was_coach) }
      if fate.they_change { switch_coach(theirs, fate.name, fate.was_coach) }
    }

    mine.type("Hours a week", "2")
    if answer != "" { theirs.type("Hours a week", "3") }
    if not has_heard { mine.set_network(:late_request(3s)) }
    for tab in if has_heard { [theirs, mine] } else { [mine, theirs] } {
      tab.click("Save")
      wait(2s)
    }

    wait(2s)
    if answer != "" {
      mine.click(answer)
      mine.click("Save")
    }

    expect mine.count(css("dialog")) == 0
    saved = signed_in("admin").send(Server.teams.list())[0]
    expect saved.details.allowance == if answer == "Use theirs" { 3 } else { 2 }
    coaching = fates.filter(it => it.was_coach != (it.mine is :changes or it.they_change))
    expect saved.coaches.sorted() == coaching.map(it => it.name)
  })
}
