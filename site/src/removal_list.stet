// Tells a household of each child whom a coach has taken off a team.
import ../../share/words
import ../../src/removals { Removal }

pub view RemovalList(listed: List<Removal>) {
  if listed.is_empty() { return }
  <div class="alert warning removals">
    <ul aria-label="Taken off a team">
      for removal in listed key "{removal.child_id} {removal.team.id}" {
        note = "{words.possessive(removal.team.name)} coach took {removal.child_name} off the team."
        <li>
          <span>{note}</span>
          <button
            class="small screen-only"
            aria-label="Dismiss: {note}"
            on.click={await Server.removals.dismiss(removal.child_id, removal.team.id)}
          >
            "Dismiss"
          </button>
        </li>
      }
    </ul>
  </div>
}
