// Closures, against a plain model that goes by the minutes which an hour and a closure share.
import calls { Seen }
import server/scenarios { move_clock }
import ../share/floor_week { PracticeNote }
import ../share/hours { Hour, hour_on, march }
import ./closing { Closed, Closure }
import ./helpers { change_team, parent_of, practice_notes_of, run_of, seen_by, whole_floor }
import ./leagues { League }
import ./main { play }
import ./posting { Pattern }
import ./reservations

with scenarios

// From Saturday, March 13 to Monday, March 15, which has a change of clocks and a new week in it.
type Day = Int where 13 <= it <= 15

// Quarter hours since 6 am.
type Quarter = Int where 0 <= it <= 72

data Practice { day: Day, index: u8, is_hawks: Bool, is_released: Bool }

fn minutes_since_march(day: Int, minute: Int) -> Int { (day - 1) * 24 * 60 + minute }

test "a closure leaves just what taking down each of its hours alone would" (
  practices: [Practice; 16],
  ends: [(Day, Quarter); 2],
  now: (Day, Quarter)?,
) {
  set_time_limit(2m)
  play(() => {
    league = League()
    hill = parent_of("Hill", [("Ava", league.hawks), ("Ben", league.otters)])

    // Saturday and Sunday are full, and Monday's hours start on each of the quarters.
    for pattern in [
      Pattern { ..run_of(18, hour_on(13, 6)), last_day: march(14) },
      Pattern { ..run_of(14, hour_on(15, 6, 45)), changeover: 15 },
    ] {
      _ = league.admin.send(Server.posting.post(pattern))
    }

    for id in [league.hawks, league.otters] {
      change_team(league.admin, id, it => it.allowance = 20)
    }

    for practice in practices {
      open = whole_floor(league.admin, weeks: 3)
        .filter(it => it.hour.date.day == practice.day and it.team is none)
      if open.is_empty() { continue }
      hour = open[Int(practice.index) % open.size].hour
      id = if practice.is_hawks { league.hawks } else { league.otters }
      league.reserve(id, hour)
      if practice.is_released {
        league.coach_of(id).send(Server.reservations.release(id, hour))
      }
    }

    // A scene starts at 4 am, so this is an hour early until the clocks change.
    if now is some((day, quarter)) { move_clock(24h * (day - 1) + 1h + 15m * quarter) }
    [(first_day, first), (last_day, last)] = ends.sorted() else never
    closure = Closure {
      first_day: march(first_day),
      first_time: 360 + 15 * first,
      last_day: march(last_day),
      last_time: 360 + 15 * last,
    }

    if ends[0] == ends[1] {
      expect seen_by(league.admin, closure) fails e and e.kind is :invalid
      return
    }

    begins = minutes_since_march(first_day, closure.first_time)
    finishes = minutes_since_march(last_day, closure.last_time)
    (before, notes_before) = (
      whole_floor(league.admin, weeks: 3),
      practice_notes_of(hill, 8) + practice_notes_of(hill, 15),
    )
    going = before.filter(it => {
      start = minutes_since_march(it.hour.date.day, it.hour.start)
      not it.has_started and max(start, begins) < min(start + 60, finishes)
    })

    canceled = going.filter_map(it => PracticeNote {
      hour: it.hour,
      team: try it.team,
      outcome: :canceled("A storm."),
    })

    shown = league.admin.send(Server.closing.preview(closure))
    expect shown.hour_count == going.size
    expect shown.practices.map(it => (it.hour, copy it.team))
      == canceled.map(it => (it.hour, copy it.team))

    // Both ways have to come to the same thing.
    if each(true, false) {
      closing = Server.closing.confirm(closure, seen_by(league.admin, closure), "A storm.")
      expect league.admin.send(closing) == Closed { hours: going.size, practices: canceled.size }
    } else {
      for posted in going {
        league.admin.send(Server.posting.take_down(Seen.of(posted), "A storm."))
      }
    }

    expect whole_floor(league.admin, weeks: 3) == before.filter(it => not going.has(it))
    expect in_order(practice_notes_of(hill, 8) + practice_notes_of(hill, 15))
      == in_order(notes_before + canceled)
  })
}

fn in_order(notes: [PracticeNote]) -> List<PracticeNote> {
  notes.sorted_by(it => (it.hour, it.team.name[..]))
}
