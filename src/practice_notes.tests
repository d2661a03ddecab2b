import calls { Seen }
import test_tabs { css }
import server/scenarios
import server/scenarios { stored_rows }
import ../share/hours { Hour, hour_on }
import ./family_week
import ./floor
import ./helpers { parent_of, practice_notes_shown, run_of }
import ./leagues { League }
import ./main { play }
import ./posting
import ./reservations

with scenarios, test_tabs

test "a scheduler cancels a practice, and just its families and its coach are told why" {
  play(() => {
    league = League()
    hill = parent_of("Hill", [("Ava", league.hawks), ("Cy", league.hawks)])
    sky = parent_of("Sky", [("Dee", league.otters)])
    league.reserve(league.hawks, hour_on(2, 17))
    office = league.admin.open_tab("/floor")
    expect office.is_visible("1 of 12 hours reserved")
      and office.texts(css(".held strong")) == ["Hawks"]
    office.click("Take down Tuesday at 5 pm")
    office.type("What should they be told?", "The roof is leaking.")
    office.click("Take it down")
    expect office.is_visible("0 of 11 hours reserved")

    told: List<Text> = ["Hawks: the league canceled Tuesday at 5 pm. The roof is leaking."]
    expect practice_notes_shown(hill) == told
      and practice_notes_shown(league.cora, "/coach/{league.hawks}") == told
    expect practice_notes_shown(sky).is_empty()
      and practice_notes_shown(hill, "/?week=2027-03-08").is_empty()
  })
}

test "someone who lists a child afterward reads why a practice was canceled, in just its week" {
  play(() => {
    league = League()
    league.reserve(league.hawks, hour_on(9, 18))
    office = league.admin.open_tab("/floor?week=2027-03-08")
    office.click("Take down Tuesday at 6 pm")
    office.type("What should they be told?", "The roof is leaking.")
    office.click("Take it down")

    tab = parent_of("Stranger", [("Zed", league.hawks)]).open_tab("/?week=2027-03-15")
    expect tab.is_visible("Mar 15 – Mar 21") and tab.texts(css(".changes li")).is_empty()
    tab.click("Previous week")
    expect tab.is_visible("Mar 8 – Mar 14")
    expect tab.texts(css(".changes li"))
      == ["Hawks: the league canceled Tuesday at 6 pm. The roof is leaking."]
  })
}

test "a family is told where a practice has moved, for as long as that's true" {
  play(() => {
    (league, tuesday, thursday) = (League(), hour_on(2, 17), hour_on(4, 18))
    hill = parent_of("Hill", [("Ava", league.hawks)])
    league.reserve(league.hawks, tuesday)
    league.cora.send(Server.reservations.move(league.hawks, tuesday, thursday))
    expect practice_notes_shown(hill) == ["Hawks: Tuesday at 5 pm has moved to Thursday at 6 pm."]
    league.cora.send(Server.reservations.move(league.hawks, thursday, tuesday))
    expect practice_notes_shown(hill) == ["Hawks: Thursday at 6 pm has moved to Tuesday at 5 pm."]
    league.cora.send(Server.reservations.release(league.hawks, tuesday))
    expect practice_notes_shown(hill)
      == ["Hawks: Tuesday at 5 pm is off.", "Hawks: Thursday at 6 pm is off."]
    league.reserve(league.hawks, thursday)
    expect practice_notes_shown(hill) == ["Hawks: Tuesday at 5 pm is off."]
  })
}

test "a family isn't told that a practice is off when it has only moved twice" {
  play(() => {
    (league, tuesday, thursday) = (League(), hour_on(2, 17), hour_on(4, 18))
    hill = parent_of("Hill", [("Ava", league.hawks)])
    league.reserve(league.hawks, tuesday)
    league.cora.send(Server.reservations.move(league.hawks, tuesday, thursday))
    league.cora.send(Server.reservations.move(league.hawks, thursday, hour_on(3, 19)))
    expect practice_notes_shown(hill) == [
      "Hawks: Tuesday at 5 pm has moved to Wednesday at 7 pm.",
      "Hawks: Thursday at 6 pm has moved to Wednesday at 7 pm.",
    ]
  })
}

test "a note is saved and sent under the names that earlier releases use" {
  play(() => {
    league = League()
    hill = parent_of("Hill", [("Ava", league.hawks)])
    league.reserve(league.hawks, hour_on(2, 17))
    league.cora.send(Server.reservations.release(league.hawks, hour_on(2, 17)))
    expect stored_rows("dropped").size == 1
    reply = hill.post_call(Server.family_week.mine(none))
    expect reply.contains(`"changes":[{"hour":{"date":"2027-03-02","start":1020},"team":`)
    expect reply.contains(`"outcome":"released"}],"removals":[]`)
  })
}

type Deed = reserve | move | release | cancel
type Pick = Int where 0 <= it < 12  // This chooses from a list, going round if it's shorter.
data Step { deed: Deed, own: Pick, open: Pick }

test "whatever a team's week goes through, each hour that it lost has a note that leads the way" (
  steps: [Step; 24],
) {
  set_time_limit(2m)
  play(() => {
    league = League()
    hill = parent_of("Hill", [("Ava", league.hawks)])

    // A practice is known by the step that reserved it.
    var place_of = Map<Int, Hour>(), latest_at = Map<Hour, Int>()
    for number, step in steps {
      tuesday = league.admin.send(Server.floor.schedule(none)).hours.first_items(4).list()
      (own, open) =
        (tuesday.filter(it => it.team is not none), tuesday.filter(it => it.team is none))
      to = open[step.open % open.size].hour
      if own.is_empty() or (step.deed is :reserve and own.size == 1) {
        league.reserve(league.hawks, to)
        place_of[number] = to
      } else {
        slot = own[step.own % own.size]
        practice = latest_at.get(slot.hour) else never
        _ = place_of.swap_remove(practice)
        match step.deed {
          :release => league.cora.send(Server.reservations.release(league.hawks, slot.hour))
          :cancel => league.admin.send(Server.posting.take_down(Seen.of(slot), ""))
          :reserve | :move => {
            league.cora.send(Server.reservations.move(league.hawks, slot.hour, to))
            place_of[practice] = to
          }
        }

        if step.deed is :cancel {
          _ = league.admin.send(Server.posting.post(run_of(1, slot.hour)))
        }
      }

      for practice, hour in place_of { latest_at[hour] = practice }
      notes = (hill.send(Server.family_week.mine(none)) else never).changes
      held = place_of.values()
      expect notes.map(it => it.hour) == latest_at.keys().filter(it => not held.has(it)).sorted()
      for note in notes {
        if place_of.get(latest_at.get(note.hour) else never) is some(place) {
          expect note.outcome == :moved(place)
        } else if note.outcome is :moved(place) {
          expect held.has(place)
        }
      }
    }
  })
}
