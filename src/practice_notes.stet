// A practice note says that a practice was released, moved or canceled. A family that had planned
// on one needs to be told, and not just find it gone. removals.stet has the other kind of note.
import ../share/floor_week { Outcome, PracticeNote }
import ../share/hours { Week }
import ./state { SavedOutcome, State }
import ./teams

pub fn in_week(db: State, week: Week, team_ids: [Text]) -> List<PracticeNote> {
  var found = List<PracticeNote>()
  for id in Set.of(team_ids) {
    rows = db.practice_notes.all().from((id, week.first_hour())).through((id, week.last_hour()))
    for row in rows {
      found.push(PracticeNote {
        hour: row.key().1,
        team: teams.tag_of(db, id),
        outcome: outcome_of(db, id, row.value()),
      })
    }
  }

  found.sorted_by(note => note.hour)
}

// The team may since have given up the hour that it moved to, and nobody should be sent there.
fn outcome_of(db: State, team_id: Str, saved: SavedOutcome) -> Outcome {
  match saved {
    :moved(to) if db.floor.get(to)?.team_id == team_id => :moved(to)
    :moved(_) | :released => :released
    :canceled(reason) => :canceled(reason)
  }
}
