// How a dialog confirms only what it has shown. The server refuses a confirmation that's out of
// date. But these dialogs follow the schedule, so they also stop one after a change that the page
// has drawn, which the person may not have noticed.
import calls { CallError, Seen }
import widgets/toasts
import ../../share/refusals { schedule_changed }

// ## A list, of weeks or of a closure's practices

// The view that draws the list stops the confirmation, by `calls.deciding_on`. This sends it, and
// keeps the refusal for the footer, which stays in sight however long the list is.
pub helper list_confirmation(on.close) {
  pub var refusal: Text? = none

  // `send` makes the call, and returns what to tell the person.
  pub fn confirm(send: fn() -> Text fails CallError) {
    @refusal = none
    summary = await send() catch error {
      @refusal = if is_out_of_date(error) { schedule_changed } else { error.message }
      return
    }

    toasts.show(summary, kind: :success)
    on.close()
  }

  pub fn forget_refusal() { @refusal = none }
}

// Its children are the button that confirms, if there's anything to confirm.
pub view ListFooter(warning: Text?, close_label: Str, children: view() = view() {}, on.close) {
  <footer>
    if warning is some(message) { <p class="alert warning" role="alert">{message}</p> }
    <button type="button" on.click={on.close()}>{close_label}</button>
    children()
  </footer>
}

// ## One record, such as an hour to take down

const changed_meanwhile =
  "Nothing was done, because this has changed since you opened it. Please check it and try again."

// This differs from a list in two ways. It's for an ordinary form, which shows a refusal itself.
// And it can't use `calls.deciding_on`, which takes whatever comes with the answer to a save for
// the person's own change. A scheduler who takes down one hour after another could miss a new team.
pub helper record_confirmation<T: Owned + Copy + Equal>(shown: T) {
  // Whether it has changed since the dialog opened, or since the person was last told that it had.
  var has_changed = false
  var latest = shown

  task notice_change {
    restart on shown

    if shown != @latest { @has_changed = true }
    @latest = shown
  }

  pub fn confirm(send: fn(Seen<T>) fails CallError) {
    if @has_changed {
      @has_changed = false
      fail calls.invalid(changed_meanwhile)
    }

    // allow(unchecked-edit): `has_changed` has covered what a refresh brought.
    await send(Seen.of(shown)) catch error {
      await next_draw()  // The change that this refusal tells of comes with it.
      if is_out_of_date(error) { @has_changed = false }
      fail error
    }
  }
}

fn is_out_of_date(error: CallError) -> Bool { error.code == "changed_elsewhere" }
