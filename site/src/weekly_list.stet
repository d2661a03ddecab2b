// The weeks of a weekly change, and what the ticked ones add up to.
import fields
import extra/data_table { Query }
import ../../share/deeds { Deed, most_weeks }
import ../../share/words
import ../../src/weekly { ListedWeek, Obstacle }
import ./coach_tiles { HourFigures }
import ./length { Length }

pub view WeekTotals(ticked: List<ListedWeek>, has_figures: Bool) {
  live impacts = ticked.filter_map(it => it.figures?.impact)

  <dl class="stats">
    <div><dt>"Weeks ticked"</dt><dd>"{ticked.size}"</dd></div>
    if has_figures {
      longest_wait = @impacts.map(it => it.longest_wait).max() else 0
      <div><dt>"Trips saved"</dt><dd>"{@impacts.sum(it => it.saved)}"</dd></div>
      <div><dt>"Trips added"</dt><dd>"{@impacts.sum(it => it.added)}"</dd></div>
      <div><dt>"Longest wait"</dt><dd><Length minutes={longest_wait}/></dd></div>
    }
  </dl>
}

data WeekRow { week: ListedWeek }

WeekRow is fields.Fields

pub view WeekList(listed: List<ListedWeek>, has_families: Bool, edit cleared: List<Deed>) {
  live columns = [
    data_table.column("date", "Date", has_data: false),
    data_table.column("that_week", "That week", has_data: false),
  ]
  live rows = listed.map(week => WeekRow { week })
  live table = data_table.table(@rows, row => "{row.week.deed.hour().date}", @columns, Query {
    page_size: most_weeks,
  })

  <data_table.Table table={@table} label="Each week" class="weeks" cards={false}>
    view cell(row, field) {
      match field {
        "date" => <WeekTick week={row.week} cleared={edit @cleared}/>
        else => <ObstacleOrFigures week={row.week} has_families={has_families}/>
      }
    }
  </data_table.Table>
}

view WeekTick(week: ListedWeek, edit cleared: List<Deed>) {
  live date = words.month_day(week.deed.hour().date)

  fn set_tick(is_ticked: Bool) {
    @cleared.retain(deed => deed != week.deed)
    if not is_ticked { @cleared.push(week.deed) }
  }

  <label class="tick" class.muted={week.obstacle is not none}>
    if week.obstacle is none {
      <input
        type="checkbox"
        aria-label={@date}
        checked={not @cleared.has(week.deed)}
        on.change={set_tick(checked)}
      />
    }
    <time>{@date}</time>
    if week.deed is :move(from, to) and from.date != to.date {
      <small>"from {words.month_day(from.date)}"</small>
    }
  </label>
}

view ObstacleOrFigures(week: ListedWeek, has_families: Bool) {
  <div class="outcome">
    if week.obstacle is some(obstacle) { <span class="muted">{reason(obstacle)}</span> }
    if week.figures is some(figures) {
      <HourFigures
        impact={figures.impact}
        is_second={figures.is_second}
        has_families={has_families}
      />
    }
  </div>
}

fn reason(obstacle: Obstacle) -> Text {
  match obstacle {
    :no_practice => "No practice then"
    :not_posted => "Not posted"
    :already_started => "Already started"
    :already_yours => "Already yours"
    :taken_by(team) => "Taken by {team}"
    :allowance_used => "Allowance used"
  }
}
