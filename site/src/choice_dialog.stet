// A closer look at one open hour, before the coach takes it.
import widgets/dialog
import widgets/toasts
import ../../share/deeds { Deed }
import ../../share/impact { Choice, Impact }
import ../../share/team_plan { Plan }
import ../../share/words
import ../../src/reservations
import ./effect_table { EffectTable }
import ./length { Length }
import ./weekly_form { OnceOrWeekly }

pub view ChoiceDialog(plan: Plan, choice: Choice, is_available: Bool, has_room: Bool, on.close) {
  live when = words.day_and_time(choice.hour)
  live is_allowed = has_room or choice.instead_of is not none
  live deed: Deed = match choice.instead_of {
    some(old_hour) => :move(old_hour, choice.hour)
    none => :reserve(choice.hour)
  }

  <dialog.Dialog class="roomy" aria-label="What this hour would mean" on.close={on.close()}>
    <hgroup>
      <h2 tabindex="-1" autofocus>{@when}</h2>
      <p>
        {words.month_day(choice.hour.date)}
        if choice.instead_of is some(old_hour) { ", in place of {words.day_and_time(old_hour)}" }
      </p>
    </hgroup>
    <OnceOrWeekly plan={plan} deed={@deed} on.close={on.close()}>
      <form
        on.submit={
          await take_hour(plan.team.id, choice)
          toasts.show("{@when} is yours.", kind: :success)
          on.close()
        }
      >
        if is_available {
          <ImpactTotals impact={choice.impact_on(plan.families.map(family => family.practices))}/>
          <EffectTable plan={plan} choice={choice}/>
        } else {
          <p class="alert warning">"The schedule has changed, so this is no longer on offer."</p>
        }
        if is_available and not @is_allowed {
          <p class="alert warning">"Your team has used its allowance for this week."</p>
        }
        <footer>
          <button type="button" on.click={on.close()}>"Close"</button>
          if is_available and @is_allowed {
            <button class="primary">
              if choice.instead_of is none { "Reserve this hour" } else { "Move practice here" }
            </button>
          }
        </footer>
      </form>
    </OnceOrWeekly>
  </dialog.Dialog>
}

fn take_hour(team_id: Text, choice: Choice) {
  match choice.instead_of {
    some(old_hour) => await Server.reservations.move(team_id, old_hour, choice.hour)
    none => await Server.reservations.reserve(team_id, choice.hour)
  }
}

view ImpactTotals(impact: Impact) {
  <dl class="stats">
    <div><dt>"Trips saved"</dt><dd>"{impact.saved}"</dd></div>
    <div><dt>"Trips added"</dt><dd>"{impact.added}"</dd></div>
    <div><dt>"Families waiting"</dt><dd>"{impact.families_waiting}"</dd></div>
    <div><dt>"Longest wait"</dt><dd><Length minutes={impact.longest_wait}/></dd></div>
  </dl>
}
