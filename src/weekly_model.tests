// Weekly changes, against a plain model of the floor that's written from the rules' own words.
import calls { Seen }
import server/scenarios { TestClient, move_clock }
import ../share/deeds { Deed }
import ../share/floor_week { FloorHour }
import ../share/hours { Hour, hour_on, march }
import ../share/impact { Choice }
import ../share/refusals { schedule_changed }
import ./coaching
import ./helpers { change_team, whole_floor }
import ./leagues { Spring }
import ./main { play }
import ./posting
import ./reservations
import ./weekly { Obstacle }

with scenarios

type Kind = reserve | move | release
type Event = nothing | allowance(Pick) | cancel | days_pass
type Pick = Int where 0 <= it < 4

// A coach lists four weeks, starting this week or next, and clears the ticks that `cleared` marks.
data Turn {
  first: Event,
  is_novice: Bool,
  kind: Kind,
  starts_next_week: Bool,
  hour: Pick,
  own: Pick,
  cleared: [Bool; 4],
}

// There are few hours, so that the two teams often want the same one.
fn hour_in(week: Int, picked: Pick) -> Hour {
  (day, start) = [(2, 18), (2, 20), (4, 17), (4, 18)][picked]
  Hour { date: march(day).plus_days(7 * week) else never, start: start * 60 }
}

fn expected_obstacle(
  posted: [FloorHour],
  team_id: Str,
  allowance: Int,
  from: Hour?,
  to: Hour?,
) -> Obstacle? {
  (old_slot, new_slot) =
    (posted.first_where(it => it.hour == from), posted.first_where(it => it.hour == to))
  if from is not none and old_slot?.team?.id != team_id { return :no_practice }
  if to is not none and new_slot is none { return :not_posted }
  if old_slot?.has_started == true or new_slot?.has_started == true { return :already_started }
  if new_slot?.team is some(team) {
    return if team.id == team_id { :already_yours } else { :taken_by(team.name) }
  }

  held = posted.count(it => it.team?.id == team_id and it.hour.date.monday() == to?.date.monday())
  if from is none and held >= allowance { :allowance_used } else { none }
}

fn do_alone(coach: TestClient, team_id: Text, deed: Deed) {
  match deed {
    :reserve(hour) => coach.send(Server.reservations.reserve(team_id, hour))
    :move(from, to) => coach.send(Server.reservations.move(team_id, from, to))
    :release(hour) => coach.send(Server.reservations.release(team_id, hour))
  }
}

test "each list says what one hour alone would, and confirming changes just its ticked weeks" (
  turns: [Turn; 12],
) {
  set_time_limit(2m)
  play(() => {
    league = Spring()
    for turn in turns {
      team_id = if turn.is_novice { league.novice } else { league.tyke }
      coach = league.coach_of(team_id)
      let_happen(turn, league, team_id)
      before = whole_floor(league.admin, weeks: 5)
      own = [0, 1, 2, 3].filter(
        i => before.any(it => it.hour == hour_in(1, i) and it.team?.id == team_id)
      )
      from_pick = if own.is_empty() { turn.own } else { own[turn.own % own.size] }
      var holders = Map.of(before, it => (it.hour, it.team?.id))
      var listed = List<Deed>()
      var ticked = List<Deed>()
      for row in 0..4 {
        week = row + Int(turn.starts_next_week)
        (old_hour, new_hour) = (hour_in(week, from_pick), hour_in(week, turn.hour))
        (deed, from, to): (Deed, Hour?, Hour?) = match turn.kind {
          :reserve => (:reserve(new_hour), none, new_hour)
          :move => (:move(old_hour, new_hour), old_hour, new_hour)
          :release => (:release(old_hour), old_hour, none)
        }

        listed.push(deed)
        shown = coach.send(Server.weekly.list(team_id, listed[0])).weeks[row]
        plan = coach.send(Server.coaching.plan(team_id, new_hour.date))
        obstacle = expected_obstacle(before, team_id, plan.allowance, from, to)
        expect (shown.deed, shown.obstacle) == (deed, obstacle)
        if obstacle is not none {
          expect do_alone(coach, team_id, deed) fails e and e.kind is :invalid
          continue
        }

        families = plan.families.map(it => it.practices)
        expect shown.figures?.impact
          == to.map(hour => Choice { hour, instead_of: from }.impact_on(families))
        if turn.cleared[row] { continue }
        ticked.push(deed)
        if from is some(hour) { holders[hour] = none }
        if to is some(hour) { holders[hour] = team_id }
      }

      // With every week ticked, a skipped one stops them all.
      if coach.send(Server.weekly.list(team_id, listed[0])).weeks[..4]
          .any(it => it.obstacle is not none) {
        expect coach.send(Server.weekly.confirm(team_id, listed[0], 4, Seen.of(listed))) fails e
          and e.message == schedule_changed
      }

      if not ticked.is_empty() {
        expect coach.send(Server.weekly.confirm(team_id, listed[0], 4, Seen.of(ticked)))
          == ticked.size
      }

      expect Map.of(whole_floor(league.admin, weeks: 5), it => (it.hour, it.team?.id)) == holders
    }
  })
}

fn let_happen(turn: Turn, league: Spring, team_id: Text) {
  match turn.first {
    :allowance(hours_allowed) =>
      change_team(league.admin, team_id, team => team.allowance = hours_allowed)
    :cancel => if whole_floor(league.admin, weeks: 5)
          .first_where(it => it.hour == hour_in(2, turn.own) and not it.has_started)
        is some(slot) {
      league.admin.send(Server.posting.take_down(Seen.of(slot), ""))
    }
    :days_pass => move_clock(39h)
    :nothing => {}
  }
}
