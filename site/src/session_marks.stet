// Where a drummer says "I used my own" for a piece that wasn't there to tick.
import icons { Icon }
import locale
import extra/data_table { column }
import ../../src/marks { Markable, Marks }
import ../../src/sessions { Swappable }
import ./wording { hours }

pub view MarkNotice(spots: List<Swappable>) {
  <div class="alert markable">
    <Icon name={icons.info}/>
    <div class="row">
      <p>
        "Did you use your own? You can mark the sessions that you logged before the keeper added "
        for i, spot in spots {
          if i > 0 { ", " }
          <a href="/kit/{spot.id}">{spot.name}</a>
        }
        "."
      </p>
      <div class="row">
        for spot in spots {
          <button class="small ghost" on.click={await Server.marks.dismiss(spot.id)}>
            "Dismiss for {spot.name}"
          </button>
        }
      </div>
    </div>
  </div>
}

pub view MarkSection(spot_id: Text, marks: Marks) {
  <section>
    <header>
      <h2>"Did you use your own?"</h2>
      if marks.refusal is none {
        <div class="row">
          <button on.click={await Server.marks.set_all(spot_id, true)}>"Mark all"</button>
          <button class="ghost" on.click={await Server.marks.set_all(spot_id, false)}>
            "Unmark all"
          </button>
        </div>
      }
    </header>
    <p class="muted">
      "You logged {marks.sessions.size.with_noun("session", "sessions")} before this was there to tick. "
      if marks.refusal is some(reason) {
        "{reason}"
      } else {
        "One that you mark “I used my own” doesn't count toward it."
      }
    </p>
    if marks.refusal is none { <MarkTable spot_id={spot_id} sessions={marks.sessions}/> }
  </section>
}

view MarkTable(spot_id: Text, sessions: List<Markable>) {
  live columns = [
    column("start", "Began"),
    column("minutes", "Played"),
    column("counted", "On this piece"),
    data_table.actions_column("Mark or unmark", width: 110),
  ]
  live table = data_table.table(sessions, it => it.session_id, @columns, default_sort: "-start")

  <data_table.Table table={@table} label="Sessions that you can mark">
    view cell(session, field) {
      match field {
        "start" => {
          "{locale.date_time(session.start)}"
          if session.is_marked { " " <span class="badge trailing">"I used my own"</span> }
        }
        "minutes" => "{hours(session.minutes)}"
        "counted" => "{hours(session.counted)}"
        else => <MarkButton spot_id={spot_id} session={session}/>
      }
    }
  </data_table.Table>
  if @table.page_count > 1 { <data_table.Footer table={@table}/> }
}

view MarkButton(spot_id: Text, session: Markable) {
  live verb = if session.is_marked { "Unmark" } else { "Mark" }

  <button
    class="small"
    aria-label="{@verb} {locale.date_time(session.start)}"
    on.click={await Server.marks.set(spot_id, session.session_id, not session.is_marked)}
  >
    {@verb}
  </button>
}
