// What a coach is promised for an hour has to be what the parents' weeks show once it's taken.
import calls { Seen }
import test_tabs { css }
import server/scenarios { TestClient, move_clock }
import ../share/hours { Hour, hour_on }
import ../share/impact { Choice, Effect }
import ../share/team_plan { Plan }
import ./children { ChildDetails }
import ./coaching
import ./family_week { Outing }
import ./helpers { change_team, parent_of, run_of }
import ./leagues { League }
import ./main { play }
import ./posting { Pattern }
import ./reservations

with scenarios

test "an hour that joins a family's two trips is shown to save one, and leaves them one"
    with test_tabs {
  play(() => {
    league = League()
    _ = league.admin.send(Server.posting.post(run_of(5, hour_on(6, 9))))
    hill = parent_of("Hill", [("Ava", league.hawks), ("Ben", league.otters), ("Cy", league.pines)])
    league.reserve(league.otters, hour_on(6, 9))
    league.reserve(league.pines, hour_on(6, 13))
    expect hill.open_tab("/").texts(css(".stats dd")) == ["2", "2", "0", "0 min"]

    tab = league.cora.open_tab("/coach/{league.hawks}")
    expect tab.texts(css("[aria-label='Saturday at 11 am'] .figures > *"))
      == ["Best fit", "Saves 1 trip", "Wait up to 2 h"]
    tab.click("Saturday at 11 am")
    expect tab.texts(css("tbody .badge")) == ["Saves 1 trip"]
    tab.click("Reserve this hour")
    expect hill.open_tab("/").texts(css(".stats dd")) == ["1", "3", "2", "2 h"]
  })
}

test "a move out of the middle of a family's evening is shown with the wait that it leaves"
    with test_tabs {
  play(() => {
    league = League()
    hill = parent_of("Hill", [("Ava", league.hawks), ("Ben", league.otters), ("Cy", league.pines)])
    league.reserve(league.otters, hour_on(2, 17))
    league.reserve(league.hawks, hour_on(2, 18))
    for hour in [hour_on(2, 19), hour_on(4, 17)] { league.reserve(league.pines, hour) }
    expect hill.open_tab("/").texts(css(".stats dd")) == ["2", "4", "2", "0 min"]

    tab = league.cora.open_tab("/coach/{league.hawks}")
    tab.click("Move Tuesday at 6 pm")
    expect tab.texts(css("[aria-label='Thursday at 6 pm'] .figures > *"))
      == ["Same trips", "Wait up to 1 h"]
    tab.click("Thursday at 6 pm")
    expect tab.texts(css("dialog dd")) == ["0", "0", "1", "1 h"]
    expect tab.is_visible("1 h of it on Tuesday")
    tab.click("Move practice here")
    expect hill.open_tab("/").texts(css(".stats dd")) == ["2", "4", "2", "1 h"]
  })
}

type Team = hawks | otters | pines
type Pick = Int where 0 <= it < 30  // This chooses from a list, going round if it's shorter.

// Something else that may happen before a coach looks at their plan.
type Event = nothing | release | cancel | take_off_player | hours_pass

// A coach takes an open hour, in place of one of their own if `instead_of` picks one.
data Turn { team: Team, first: Event, hour: Pick, instead_of: Pick? }

test "each family's week changes just as its coach was told, and no other family's does" (
  turns: [Turn; 16],
) {
  set_time_limit(2m)
  play(() => {
    (league, parents) = crowded_week()
    for turn in turns {
      team_id = [league.hawks, league.otters, league.pines][Int(turn.team)]
      coach = league.coach_of(team_id)
      let_happen(turn.first, league, coach, team_id)

      plan = coach.send(Server.coaching.plan(team_id, none))
      hour = pick(upcoming(plan, none), turn.hour) else continue
      instead_of = if turn.instead_of is some(own) {
        pick(upcoming(plan, team_id), own)
      } else {
        none
      }

      choice = Choice { hour, instead_of }
      weeks_before = parents.map(it => outings_of(it.1))
      match instead_of {
        some(from) => coach.send(Server.reservations.move(team_id, from, hour))
        none => coach.send(Server.reservations.reserve(team_id, hour))
      }

      for index, (name, parent) in parents {
        (before, after) = (weeks_before[index], outings_of(parent))
        if plan.families.first_where(it => it.name == name) is some(family) {
          expect choice.effect_on(family.practices) == effect_seen(choice, before, after)
          expect choice.applied_to(family.practices)
            == after.flat_map(it => it.practices.map(practice => practice.hour))
        } else {
          expect after == before
        }
      }
    }
  })
}

// The floor is also open all day today, with a quarter hour between practices. Each parent comes
// with their household's name.
fn crowded_week() -> (League, List<(Text, TestClient)>) {
  league = League()
  League { admin, hawks, otters, pines, .. } = league
  _ = admin.send(Server.posting.post(Pattern { ..run_of(14, hour_on(1, 6)), changeover: 15 }))
  for id in [hawks, otters, pines] { change_team(admin, id, team => team.allowance = 20) }

  hill = parent_of("Hill", [("Ava", hawks), ("Ben", otters), ("Cy", hawks)])
  sky = parent_of("Sky", [("Dee", hawks)])
  sky.send(Server.children.add(ChildDetails { name: "Eli", team_ids: [otters, pines] }))
  oakes = parent_of("Oakes", [("Fay", pines)])
  (league, [("Hill", hill), ("Sky", sky), ("Oakes", oakes)])
}

fn let_happen(event: Event, league: League, coach: TestClient, team_id: Text) {
  plan = coach.send(Server.coaching.plan(team_id, none))
  held = plan.schedule.hours.first_where(it => it.team?.id == team_id and not it.has_started)
  match event {
    :release => if held is some(slot) {
      coach.send(Server.reservations.release(team_id, slot.hour))
    }
    :cancel => if held is some(slot) {
      league.admin.send(Server.posting.take_down(Seen.of(slot), ""))
    }
    :take_off_player => if plan.families.size > 1 {
      coach.send(Server.coaching.remove_player(team_id, plan.families[0].players[0].id))
    }
    :hours_pass => move_clock(3h)
    :nothing => {}
  }
}

// The hours still to come that the team has, or for none, that are open.
fn upcoming(plan: Plan, team_id: Text?) -> List<Hour> {
  plan.schedule.hours.filter(it => it.team?.id == team_id and not it.has_started).map(it => it.hour)
}

fn pick(hours_offered: [Hour], picked: Pick) -> Hour? {
  if hours_offered.is_empty() { none } else { hours_offered[picked % hours_offered.size] }
}

fn outings_of(parent: TestClient) -> List<Outing> {
  (parent.send(Server.family_week.mine(none)) else panic("they have no household")).outings
}

// What a parent would make of the choice, from their week before and after it.
fn effect_seen(choice: Choice, before: [Outing], after: [Outing]) -> Effect {
  outing = after.first_where(it => it.practices.any(practice => practice.hour == choice.hour))
    else panic("the practice isn't in their week")
  with_gap = after.first_where(it => {
    from = choice.instead_of else return false
    it != outing
      and it.practices.any(one => one.hour < from)
      and it.practices.any(one => one.hour > from)
  })

  waiting_left = with_gap?.trip.waiting else 0
  (is_new, is_shared) = (choice.instead_of is none, outing.practices.size > 1)
  Effect {
    saved: if is_new { Int(is_shared) } else { max(0, before.size - after.size) },
    added: max(0, after.size - before.size),
    waiting: outing.trip.waiting + waiting_left,
    waiting_left,
    trips_change: after.size - before.size,
    waiting_change: after.sum(it => it.trip.waiting) - before.sum(it => it.trip.waiting),
  }
}
