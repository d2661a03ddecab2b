// Tells of the week's practices that have been released, moved or canceled.
import ../../share/floor_week { PracticeNote }
import ../../share/words

pub view PracticeNoteList(listed: List<PracticeNote>) {
  if listed.is_empty() { return }
  <div class="alert warning changes">
    <ul aria-label="Changes this week">
      for i, note in listed key i {
        <li><strong>"{note.team.name}: "</strong>{sentence(note)}</li>
      }
    </ul>
  </div>
}

fn sentence(note: PracticeNote) -> Text {
  when = words.day_and_time(note.hour)
  match note.outcome {
    :released => "{when} is off."
    :moved(to) => "{when} has moved to {words.day_and_time(to)}."
    :canceled(reason) => "the league canceled {when}. {reason}".trim()
  }
}
