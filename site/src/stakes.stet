// Drummers and their shares. Each drummer has the same color on every screen.
import ../../src/drummers { Drummer, Stake }
import ./wording { hours, percent }

// style.css has a class for each color, from color-0 on.
pub fn color_of(drummer: Drummer) -> Int { drummer.number % 10 }

pub view DrummerName(drummer: Drummer) {
  <span class="drummer color-{color_of(drummer)}">{drummer.name}</span>
}

// A bar that's divided by who played how much.
pub view StakeBar(stakes: List<Stake>) {
  live total = stakes.sum(stake => stake.minutes)
  live summary = stakes.map(stake => "{stake.drummer.name} {hours(stake.minutes)}").join(", ")

  <div
    class="stake-bar"
    role="img"
    aria-label={if stakes.is_empty() { "Not played yet" } else { @summary }}
  >
    for stake in stakes key stake.drummer.id {
      <span
        class="color-{color_of(stake.drummer)}"
        style.width="{percent(stake.minutes, @total)}%"
      ></span>
    }
  </div>
}
