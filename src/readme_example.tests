// The example in README.md, press for press. If this has to change, so does that.
import test_tabs { css }
import server/scenarios { move_clock }
import ./account { signed_in }
import ./main { play }

test "the example runs as shown, early on a Monday or late on a Sunday" with scenarios, test_tabs {
  set_time_limit(2m)
  play(() => {
    move_clock(each(0h, 163h))
    tab = signed_in("admin").open_tab("/")

    tab.click("Teams")
    for team in ["Hawks", "Otters"] {
      tab.click("Add a team")
      tab.type("Name", team)
      tab.type("Coached by", "Admin")
      for button in ["Admin (admin@example.com)", "Save"] { tab.click(button) }
    }

    for button in ["Floor", "Next week", "Post hours", "Tue", "Thu", "Post"] { tab.click(button) }
    expect tab.is_visible("Posted 8 hours.")

    tab.click("Household")
    tab.type("Household name", "Hill")
    tab.click("Start")
    for (child, team) in [("Ava", "Hawks"), ("Ben", "Otters")] {
      tab.click("Add a child")
      tab.type("Name", child)
      for button in [team, "Save"] { tab.click(button) }
    }

    for button in ["Coach", "Next week", "Otters", "Tuesday at 5 pm", "Reserve this hour"] {
      tab.click(button)
    }

    tab.click("Hawks")
    for (when, figures) in [
      ("Tuesday at 6 pm", "Best fit, Saves 1 trip, No waiting"),
      ("Tuesday at 7 pm", "Saves 1 trip, Wait up to 1 h"),
      ("Tuesday at 8 pm", "Saves 1 trip, Wait up to 2 h"),
      ("Thursday at 5 pm", "Adds 1 trip, No waiting"),
    ] {
      expect tab.texts(css("[aria-label='{when}'] .figures > *")).join(", ") == figures
    }

    for button in ["Tuesday at 7 pm", "Reserve this hour", "Our week", "Next week"] {
      tab.click(button)
    }

    expect tab.texts(css(".stats dd")) == ["1", "2", "1", "1 h"] and tab.is_visible("5 pm to 8 pm")
    expect tab.texts(css(".trip :is(.practice > *, .gap)"))
      == ["5 pm", "Ben", "Otters", "1 h wait", "7 pm", "Ava", "Hawks"]
  })
}
