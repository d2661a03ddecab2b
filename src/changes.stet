// Practices that are no longer where they were. A family that had planned on one needs to be told,
// and not just find it gone.
import ../share/hours { Hour, Week }
import ./state { State }
import ./teams { TeamTag }

pub type Outcome = released | moved(to: Hour) | canceled(reason: Text)
pub data Change { hour: Hour, team: TeamTag, outcome: Outcome }

pub fn in_week(db: State, week: Week, team_ids: [Text]) -> List<Change> {
  var found = List<Change>()
  for id in Set.of(team_ids) {
    for row in db.dropped.all().from((id, week.first_hour())).through((id, week.last_hour())) {
      found.push(Change {
        hour: row.key().1,
        team: teams.tag_of(db, id),
        outcome: outcome_of(db, id, row.value()),
      })
    }
  }

  found.sorted_by(change => change.hour)
}

// The team may since have given up the hour that it moved to, and nobody should be sent there.
fn outcome_of(db: State, team_id: Str, dropped: state.Dropped) -> Outcome {
  match dropped {
    :moved(to) if db.floor.get(to)?.team_id == team_id => :moved(to)
    :moved(_) | :released => :released
    :canceled(reason) => :canceled(reason)
  }
}
