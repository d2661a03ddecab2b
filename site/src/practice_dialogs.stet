// The dialogs for a practice that the team already has.
import widgets/dialog
import ../../share/deeds { Deed }
import ../../share/hours { Hour }
import ../../share/team_plan { Plan }
import ../../share/words
import ./weekly_form { OnceOrWeekly, WeeklyForm, do_once }

pub view RepeatDialog(plan: Plan, hour: Hour, on.close) {
  var cleared = List<Deed>()

  <dialog.Dialog class="roomy" aria-label="Repeat a practice" on.close={on.close()}>
    <hgroup>
      <h2 tabindex="-1" autofocus>"Repeat {words.day_and_time(hour)}"</h2>
      <p>"Every week from {words.month_day(hour.date)}"</p>
    </hgroup>
    <WeeklyForm plan={plan} first={:reserve(hour)} cleared={edit @cleared} on.close={on.close()}/>
  </dialog.Dialog>
}

pub view ReleaseDialog(plan: Plan, hour: Hour, on.close) {
  live question = "Release {words.day_and_time(hour)}?"

  <dialog.AlertDialog aria-label={@question} on.close={on.close()}>
    <hgroup>
      <h2 tabindex="-1" autofocus>{@question}</h2>
      <p>"Any other team can then take it."</p>
    </hgroup>
    <OnceOrWeekly plan={plan} deed={:release(hour)} on.close={on.close()}>
      <form
        on.submit={
          await do_once(plan.team.id, :release(hour))
          on.close()
        }
      >
        <footer>
          <button type="button" on.click={on.close()}>"Cancel"</button>
          <button class="danger">"Release it"</button>
        </footer>
      </form>
    </OnceOrWeekly>
  </dialog.AlertDialog>
}
