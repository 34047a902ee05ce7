// The hours played in each recent week, by drummer. Weeks begin on Monday, in the device's zone.
import locale
import time
import ../../share/roster { Drummer }
import ../../src/history { Playing }
import ./stakes { DrummerName, color_of }
import ./wording { hours, percent }

const week_count = 12

data Part { drummer: Drummer, minutes: Int }
data Week { key monday: time.Date, parts: List<Part>, minutes: Int }

fn monday_of(moment: Moment) -> time.Date {
  (locale.local_date(moment) else time.date(moment)).monday()
}

// A session counts in the week that it began.
fn week_from(monday: time.Date, recent: [Playing]) -> Week {
  parts = recent.map(playing => Part {
    drummer: playing.drummer,
    minutes: playing.sessions.filter(it => monday_of(it.start) == monday).sum(it => it.minutes),
  })

  Week {
    monday,
    parts: parts.filter(part => part.minutes > 0),
    minutes: parts.sum(part => part.minutes),
  }
}

fn weeks_until(now: Moment, recent: [Playing]) -> List<Week> {
  mondays = List.filled_by(week_count, i => monday_of(now).plus_days(7 * (i + 1 - week_count)))
  mondays.filter_map(monday => week_from(try monday, recent))
}

pub view WeekChart(recent: List<Playing>) {
  var now = Clock.now()
  live weeks = weeks_until(@now, recent)
  live busiest = @weeks.map(week => week.minutes).max() else 0

  <figure aria-label="Hours played each week">
    <ol class="weeks">
      for week in @weeks { <WeekBar week={week} busiest={@busiest}/> }
    </ol>
    <figcaption class="row">
      for playing in recent key playing.drummer.id { <DrummerName drummer={playing.drummer}/> }
    </figcaption>
  </figure>
}

// A week has one tooltip, so that it's one stop for Tab however many played.
view WeekBar(week: Week, busiest: Int) {
  live summary = week.parts.map(part => "{part.drummer.name} {hours(part.minutes)}").join(", ")

  <li>
    <div class="plot">
      <div
        class="bar"
        style.height="{percent(week.minutes, busiest)}%"
        role="group"
        aria-label="Week of {locale.date(week.monday, :month_and_day)}"
        tabindex={if week.minutes > 0 { 0 }}
        data-tip={if week.minutes > 0 { copy @summary }}
      >
        if week.minutes > 0 { <span class="total">{hours(week.minutes)}</span> }
        for part in week.parts key part.drummer.id {
          <span
            class="part color-{color_of(part.drummer)}"
            style.height="{percent(part.minutes, week.minutes)}%"
            role="img"
            aria-label="{part.drummer.name} {hours(part.minutes)}"
          ></span>
        }
      </div>
    </div>
    <small>{locale.date(week.monday, :month_and_day)}</small>
  </li>
}
