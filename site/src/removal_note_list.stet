// Tells a household of each child whom a coach has taken off a team.
import ../../share/words
import ../../src/removals { RemovalNote }

pub view RemovalNoteList(listed: List<RemovalNote>) {
  if listed.is_empty() { return }
  <div class="alert warning removals">
    <ul aria-label="Taken off a team">
      for note in listed key "{note.child_id} {note.team.id}" {
        sentence = "{words.possessive(note.team.name)} coach took {note.child_name} off the team."
        <li>
          <span>{sentence}</span>
          <button
            class="small screen-only"
            aria-label="Dismiss: {sentence}"
            on.click={await Server.removals.dismiss(note.child_id, note.team.id)}
          >
            "Dismiss"
          </button>
        </li>
      }
    </ul>
  </div>
}
