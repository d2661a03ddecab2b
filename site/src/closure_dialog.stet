// Where a scheduler closes the box, after seeing what that would cancel.
import calls { Seen }
import fields
import time { Date }
import extra/data_table { Query }
import widgets/dialog
import ../../share/hours { QuarterHour, Week, earliest_start, midnight }
import ../../share/refusals { refusal_of }
import ../../share/words
import ../../src/closing { Booking, Closed, Closure, ListedPractice, Preview }
import ../../src/posting { Reason }
import ./confirming { ListFooter, list_confirmation }
import ./team_badge { TeamBadge }

const reason_too_long = refusal_of<Reason>("a".repeat(201))

pub view ClosureDialog(week: Week, on.close) {
  var first_day: Date? = max(week.monday, week.today)
  var first_time: QuarterHour = earliest_start
  var last_day: Date? = max(week.monday, week.today)
  var last_time: QuarterHour = midnight
  var typed_reason = ""

  live closure = closure_of(@first_day, @first_time, @last_day, @last_time)
  live reason = Reason.of(@typed_reason)

  // This outlasts the list, since the days may be changed while an answer is on its way.
  live confirmation = list_confirmation(on.close: on.close())

  fn confirm(chosen: Closure, seen: Seen<List<Booking>>) {
    told = @reason else return
    await @confirmation.confirm(() => summary(await Server.closing.confirm(chosen, seen, told)))
  }

  <dialog.Dialog class="closure" aria-label="Days to close" on.close={on.close()}>
    // Only the button confirms, so that Enter in a field doesn't before the list has been read.
    <form data-never-store="">
      <hgroup>
        <h2>"When is the box closed?"</h2>
        <p>"Its hours will be taken down, open or reserved. Any that have started stay."</p>
      </hgroup>
      <div class="stack" on.input={@confirmation.forget_refusal()}>
        <DayAndTime which="First" day={edit @first_day} minute={edit @first_time}/>
        <DayAndTime which="Last" day={edit @last_day} minute={edit @last_time}/>
      </div>
      <label>
        "What should families be told?"
        <input
          value={edit @typed_reason}
          placeholder="The arena is closed."
          aria-invalid={@reason is none}
        />
      </label>
      if @reason is none {
        <small class="field-error" role="alert">{reason_too_long}</small>
      }
      if @closure is some(chosen) {
        <WithPreview key={chosen} closure={chosen} on.close={on.close()}>
          view loaded(preview) {
            <Decision
              preview={preview}
              refusal={@confirmation.refusal}
              can_confirm={@reason is not none}
              on.confirm={await confirm(chosen, value)}
              on.close={on.close()}
            />
          }
        </WithPreview>
      } else {
        <ListFooter
          warning="Choose a first day and a last day."
          close_label="Cancel"
          on.close={on.close()}
        />
      }
    </form>
  </dialog.Dialog>
}

view DayAndTime(which: Str, edit day: Date?, edit minute: QuarterHour) {
  <div class="side-by-side">
    <label>"{which} day" <input type="date" value={edit @day}/></label>
    <label>
      "{which} time"
      <select value={edit @minute}>
        for choice in earliest_start..midnight by 15 {
          <option value="{choice}">{words.clock(choice)}</option>
        }
        <option value="{midnight}">"Midnight"</option>
      </select>
    </label>
  </div>
}

// Draws `loaded` once the server has said what the closure would do.
view WithPreview(closure: Closure, loaded: view(Preview), on.close) {
  live preview = Server.closing.preview(closure)

  if @preview is some(answer) {
    loaded(answer)
  } else {
    if @preview.failure is none {
      <p class="muted" role="status">"Looking at the schedule…"</p>
    }
    <ListFooter warning={@preview.failure?.message} close_label="Cancel" on.close={on.close()}/>
  }
}

view Decision(
  preview: Preview,
  refusal: Text?,
  can_confirm: Bool,
  on.confirm: Seen<List<Booking>>,
  on.close,
) {
  // The list follows the schedule, and the scheduler may not see a practice join it far down.
  live decision =
    calls.deciding_on(preview.practices.map(it => Booking { hour: it.hour, team_id: it.team.id }))

  <p role="status"><strong>{forecast(preview)}</strong></p>
  if not preview.practices.is_empty() { <PracticeList practices={preview.practices}/> }
  <ListFooter warning={refusal} close_label="Cancel" on.close={on.close()}>
    if preview.hour_count > 0 {
      <button
        type="button"
        class="danger"
        disabled={not can_confirm}
        on.click={await on.confirm(@decision.seen)}
      >
        "Confirm closure"
      </button>
    }
  </ListFooter>
}

data PracticeRow { practice: ListedPractice }

PracticeRow is fields.Fields

view PracticeList(practices: List<ListedPractice>) {
  live columns = [
    data_table.column("date", "Date", has_data: false),
    data_table.column("time", "Time", has_data: false),
    data_table.column("team", "Team", has_data: false),
  ]
  live rows = practices.map(practice => PracticeRow { practice })
  live table = data_table.table(
    @rows,
    row => "{row.practice.hour.date} {row.practice.hour.start}",
    @columns,
    Query { page_size: practices.size },
  )

  <data_table.Table table={@table} label="Practices to cancel" class="canceled" cards={false}>
    view cell(row, field) {
      hour = row.practice.hour
      match field {
        "date" => "{words.weekday(hour.date).first_bytes(3)}, {words.month_day(hour.date)}"
        "time" => "{words.clock(hour.start)}"
        else => <div class="team-name"><TeamBadge team={row.practice.team}/></div>
      }
    }
  </data_table.Table>
}

fn closure_of(
  first_day: Date?,
  first_time: QuarterHour,
  last_day: Date?,
  last_time: QuarterHour,
) -> Closure? {
  Closure { first_day: try first_day, first_time, last_day: try last_day, last_time }
}

fn forecast(preview: Preview) -> Text {
  if preview.hour_count == 0 { return "No hours would be taken down." }
  taken = preview.hour_count.with_noun("hour", "hours")
  "This would take down {taken} and cancel {practice_count(preview.practices.size)}."
}

fn summary(closed: Closed) -> Text {
  "Took down {closed.hours.with_noun("hour", "hours")} and canceled {practice_count(closed.practices)}."
}

fn practice_count(count: Int) -> Text {
  if count == 0 { "no practices" } else { count.with_noun("practice", "practices") }
}
