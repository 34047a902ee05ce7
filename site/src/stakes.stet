// Drummers and their shares. Each drummer has the same color on every screen.
import extra/data_table { column }
import ../../share/prices { Currency }
import ../../share/roster { Drummer }
import ../../src/drummers { Stake }
import ./wording { hours, money, percent }

// style.css has a class for each color, from color-0 on.
pub fn color_of(drummer: Drummer) -> Int { drummer.number % 10 }

pub view DrummerName(drummer: Drummer) {
  <span class="drummer color-{color_of(drummer)}">{drummer.name}</span>
}

// A bar that's divided by who played how much.
pub view StakeBar(stakes: List<Stake>) {
  live total = stakes.sum(stake => stake.minutes)
  live summary = stakes.map(stake => "{stake.drummer.name} {hours(stake.minutes)}").join(", ")

  <div
    class="stake-bar"
    role="img"
    aria-label={if stakes.is_empty() { "Not played yet" } else { @summary }}
  >
    for stake in stakes key stake.drummer.id {
      <span
        class="color-{color_of(stake.drummer)}"
        style.width="{percent(stake.minutes, @total)}%"
      ></span>
    }
  </div>
}

// How a price is divided.
pub view StakeTable(stakes: List<Stake>, currency: Currency) {
  live total = stakes.sum(stake => stake.minutes)
  live columns = [
    column("drummer.name", "Drummer", sortable: false),
    column("minutes", "Played", sortable: false),
    column("part", "Part", numeric: true, has_data: false),
    column("amount", "Share", sortable: false, cell_class: "card-top"),
  ]
  live table = data_table.table(stakes, stake => stake.drummer.id, @columns, is_paged: false)

  if stakes.is_empty() {
    <p class="muted">"Nobody has played this piece, so there's nothing to divide."</p>
  } else {
    <StakeBar stakes={stakes}/>
    <data_table.Table table={@table} label="Shares">
      view cell(stake, field) {
        match field {
          "drummer.name" => <DrummerName drummer={stake.drummer}/>
          "minutes" => "{hours(stake.minutes)}"
          "part" => "{percent(stake.minutes, @total).to_fixed(1)}%"
          else => <strong>{money(stake.amount, currency)}</strong>
        }
      }
    </data_table.Table>
  }
}
