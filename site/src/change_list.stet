// Tells of the week's practices that have been released, moved or canceled.
import ../../share/words
import ../../src/changes { Change }

pub view ChangeList(listed: List<Change>) {
  if listed.is_empty() { return }
  <div class="alert warning changes">
    <ul aria-label="Changes this week">
      for i, change in listed key i {
        <li><strong>"{change.team.name}: "</strong>{sentence(change)}</li>
      }
    </ul>
  </div>
}

fn sentence(change: Change) -> Text {
  when = words.day_and_time(change.hour)
  match change.outcome {
    :released => "{when} is off."
    :moved(to) => "{when} has moved to {words.day_and_time(to)}."
    :canceled(reason) => "the league canceled {when}. {reason}".trim()
  }
}
