// The dialogs in which a scheduler changes the schedule.
import widgets/dialog
import widgets/toasts
import ../../share/floor_week { FloorHour }
import ../../share/hours { Week, Weekday, earliest_start, latest_start }
import ../../share/words
import ../../src/posting { Posted, Reason }
import ./confirming { record_confirmation }
import ./layout { Field, SaveOrCancel }

pub view PostDialog(week: Week, on.close) {
  <dialog.Dialog aria-label="New hours" on.close={on.close()}>
    // allow(unchecked-edit): the dates are only suggestions, and replace nothing.
    <form
      on.submit={
        posted = await Server.posting.post(form)
        toasts.show(summary(posted), kind: :success)
        on.close()
      }
    >
      <h2>"New hours"</h2>
      <DateFields week={week}/>
      <fieldset name="weekdays" class="choices">
        <legend>"On these days"</legend>
        for day in Weekday.all {
          <label class="choice">
            <input type="checkbox" name="weekdays" value={day.name}/>
            {words.weekday_name(day).first_bytes(3)}
          </label>
        }
      </fieldset>
      <div class="side-by-side">
        <label>
          "Starting at"
          <select name="first_start" value="{17 * 60}">
            for start in earliest_start..=latest_start by 15 {
              <option value="{start}">{words.clock(start)}</option>
            }
          </select>
        </label>
        <Field label="Hours a day" name="hours_a_day" type="number" value="4" required/>
        <label>
          "Break between"
          <select name="changeover">
            <option value="0">"None"</option>
            <option value="15">"15 min"</option>
            <option value="30">"30 min"</option>
          </select>
        </label>
      </div>
      <SaveOrCancel save="Post" on.cancel={on.close()}/>
    </form>
  </dialog.Dialog>
}

pub view ClearDialog(week: Week, on.close) {
  <dialog.Dialog aria-label="Days to clear" on.close={on.close()}>
    // allow(unchecked-edit): the dates are only suggestions, and replace nothing.
    <form
      on.submit={
        cleared = await Server.posting.clear_open(form)
        toasts.show("Took down {cleared.with_noun("open hour", "open hours")}.")
        on.close()
      }
    >
      <hgroup>
        <h2>"Which days?"</h2>
        <p>"Their open hours will be taken down. Hours that teams have reserved stay."</p>
      </hgroup>
      <DateFields week={week}/>
      <SaveOrCancel save="Clear them" on.cancel={on.close()}/>
    </form>
  </dialog.Dialog>
}

pub view CancelDialog(posted: FloorHour, on.close) {
  live confirmation = record_confirmation(posted)

  fn take_down(reason: Reason) {
    await @confirmation.confirm(seen => await Server.posting.take_down(seen, reason))
  }

  <dialog.Dialog aria-label="Cancel a practice" on.close={on.close()}>
    <form on.submit={await take_down(form)}>
      <h2>"Take down {words.day_and_time(posted.hour)}?"</h2>
      if posted.team is some(team) {
        <p>
          "This cancels a practice for {team.name}. Its coaches and families will see a note in their week."
        </p>
      }
      <Field label="What should they be told?" name="reason" placeholder="The arena is closed."/>
      <footer>
        <button type="button" on.click={on.close()}>"Keep it"</button>
        <button class="danger">"Take it down"</button>
      </footer>
    </form>
  </dialog.Dialog>
}

// These start out as what's left of the week that's showing.
view DateFields(week: Week) {
  <div class="side-by-side">
    <Field
      label="First day"
      name="first_day"
      type="date"
      value="{max(week.monday, week.today)}"
      required
    />
    <Field
      label="Last day"
      name="last_day"
      type="date"
      value="{max(week.last_day(), week.today)}"
      required
    />
  </div>
}

fn summary(posted: Posted) -> Text {
  var text = "Posted {posted.added.with_noun("hour", "hours")}."
  if posted.overlapping > 0 {
    text += " Left out {posted.overlapping} that overlapped others."
  }

  if posted.past > 0 { text += " Left out {posted.past} that had passed." }
  text
}
