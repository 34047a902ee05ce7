// Everything that has been played. The server sends a page at a time.
import icons { Icon }
import extra/data_table { FilterOption, Query, column }
import ../../share/roster { Drummer }
import ../../src/history { SessionRow }
import ./layout { LogButton, Shell }
import ./stakes { DrummerName }
import ./week_chart { WeekChart }
import ./wording { hours, own_gear, stretch }

view SessionsScreen(
  edit search: Text = "",
  edit filter: Text = "",
  edit sort: Text = "",
  edit page: Int = 1,
  edit page_size: Int = 25,
) at "/sessions" in Shell {
  live recent = await Server.history.recent()
  live players = await Server.history.players()
  live found = await Server.history.list(Query {
    search: @search,
    filter: @filter,
    sort: @sort,
    page: @page,
    page_size: @page_size,
  })

  live query = Query {
    search: @search,
    filter: @filter,
    sort: @sort,
    page: @page,
    page_size: @page_size,
  }

  live columns = columns_for(@players)
  live table = data_table.table(
    @found.rows,
    row => row.id,
    @columns,
    @query,
    default_sort: "-when",
    server_total: @found.total,
    is_loading: @found.query != @query,
    on.query: (@search, @filter, @sort, @page, @page_size) = value.parts(),
  )

  <title>"Sessions"</title>
  <header>
    <hgroup>
      <h1>"Sessions"</h1><p>"Everyone's hours are open, so anyone can check a charge."</p>
    </hgroup>
    <LogButton/>
  </header>
  if not @recent.is_empty() { <WeekChart recent={@recent}/> }
  <data_table.DataTable table={@table} label="Sessions" empty="Nobody has logged a session yet.">
    view cell(row, field) { <SessionCell row={row} field={field}/> }
  </data_table.DataTable>
}

fn columns_for(players: [Drummer]) -> List<data_table.Column> {
  options = players.map(player => FilterOption { value: player.id, label: player.name })
  [
    column("when", "When", width: 380),
    column("drummer", "Drummer", options: options),
    column("minutes", "Played", width: 110, numeric: true, cell_class: "card-top"),
    column("swapped", "Swapped", sortable: false, cell_class: "wrap"),
    column("note", "Your note", sortable: false, width: 260, cell_class: "wide-only"),
  ]
}

view SessionCell(row: SessionRow, field: Str) {
  match field {
    "when" => {
      <a class="row-link" href="/sessions/{row.id}">
        {stretch(row.entry.finished, row.entry.minutes)}
      </a>
      if row.is_frozen {
        <span class="badge trailing"><Icon name={icons.lock}/>"Frozen"</span>
      }
    }
    "drummer" => <DrummerName drummer={row.drummer}/>
    "minutes" => "{hours(row.entry.minutes)}"
    "swapped" => "{own_gear(row.swapped, row.marked).join(", ")}"
    else => <span class="muted">{row.entry.note}</span>
  }
}
