// A closer look at one open hour, before the coach takes it.
import widgets/dialog
import widgets/toasts
import ../../share/impact { Impact }
import ../../share/team_plan { Plan }
import ../../share/words
import ./effect_table { EffectTable }
import ./intent { Intent }
import ./length { Length }
import ./weekly_form { OnceOrWeekly, do_once }

pub view ChoiceDialog(plan: Plan, intent: Intent, on.close) {
  live when = words.day_and_time(intent.hour)
  live is_on_offer = intent.is_on_offer(plan)
  live is_allowed = plan.has_room() or intent.moving is not none

  <dialog.Dialog class="roomy" aria-label="What this hour would mean" on.close={on.close()}>
    <hgroup>
      <h2 tabindex="-1" autofocus>{@when}</h2>
      <p>
        {words.month_day(intent.hour.date)}
        if intent.moving is some(own) { ", in place of {words.day_and_time(own.hour)}" }
      </p>
    </hgroup>
    <OnceOrWeekly plan={plan} deed={intent.deed()} on.close={on.close()}>
      <form
        on.submit={
          await do_once(plan.team.id, intent.deed())
          toasts.show("{@when} is yours.", kind: :success)
          on.close()
        }
      >
        if @is_on_offer {
          <ImpactTotals impact={plan.rate([intent.choice()])[0].impact}/>
          <EffectTable plan={plan} choice={intent.choice()}/>
        } else {
          <p class="alert warning">"The schedule has changed, so this is no longer on offer."</p>
        }
        if @is_on_offer and not @is_allowed {
          <p class="alert warning">"Your team has used its allowance for this week."</p>
        }
        <footer>
          <button type="button" on.click={on.close()}>"Close"</button>
          if @is_on_offer and @is_allowed {
            <button class="primary">
              if intent.moving is none { "Reserve this hour" } else { "Move practice here" }
            </button>
          }
        </footer>
      </form>
    </OnceOrWeekly>
  </dialog.Dialog>
}

view ImpactTotals(impact: Impact) {
  <dl class="stats">
    <div><dt>"Trips saved"</dt><dd>"{impact.saved}"</dd></div>
    <div><dt>"Trips added"</dt><dd>"{impact.added}"</dd></div>
    <div><dt>"Families waiting"</dt><dd>"{impact.families_waiting}"</dd></div>
    <div><dt>"Longest wait"</dt><dd><Length minutes={impact.longest_wait}/></dd></div>
  </dl>
}
