// How each drummer's corrections have changed their minutes on a piece.
import locale
import extra/data_table { column }
import ../../src/corrections { CorrectionRow, NetChange }
import ./stakes { DrummerName }
import ./wording { signed_minutes }

// This draws nothing if there have been none.
pub view NetChanges(changes: List<NetChange>) {
  if not changes.is_empty() {
    <section class="net-changes">
      <h2>"Corrections"</h2>
      <p class="muted">"These edits, deletions and marks changed the minutes on this piece."</p>
      for change in changes key change.drummer.id {
        <details>
          <summary>
            <DrummerName drummer={change.drummer}/>
            <small class="muted">
              {change.corrections.size.with_noun("correction", "corrections")}
            </small>
            <strong class="number">{signed_minutes(change.minutes)}</strong>
          </summary>
          <CorrectionTable rows={change.corrections} label="Corrections by {change.drummer.name}"/>
        </details>
      }
    </section>
  }
}

view CorrectionTable(rows: List<CorrectionRow>, label: Str) {
  live columns = [
    column("made", "Made", sortable: false),
    column("start", "Session", sortable: false),
    column("before", "Minutes before", sortable: false),
    column("after", "Minutes after", sortable: false),
  ]
  live table = data_table.table(rows, row => row.id, @columns)

  <data_table.Table table={@table} label={label} class="in-pane">
    view cell(row, field) {
      match field {
        "made" => "{locale.date_time(row.made)}"
        "start" => "{session_date(row)}"
        "before" => "{row.before}"
        else => "{row.after}"
      }
    }
  </data_table.Table>
  if @table.page_count > 1 { <data_table.Footer table={@table}/> }
}

fn session_date(row: CorrectionRow) -> Text {
  date = locale.moment_date(row.start)
  new_date = locale.moment_date(row.new_start else return "{date} (deleted)")
  if new_date == date { date } else { "{date} (moved to {new_date})" }
}
