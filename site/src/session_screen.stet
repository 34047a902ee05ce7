// One session. It's a form for whoever may change it.
import icons { Icon }
import locale
import ../../src/history { SessionRow, UsedIn }
import ../../src/sessions
import ./layout { Shell, Stat }
import ./session_forms { SessionEditor }
import ./wording { hours, own_gear, stretch }

view SessionScreen(id: Text) at "/sessions/{id}" in Shell {
  live page = await Server.history.session(id)
  live pieces = await Server.sessions.swappable()

  <title>"{@page.row.drummer.name}'s session"</title>
  if @page.refusal is some(reason) {
    <SessionDetails row={@page.row}/>
    <p class="alert"><Icon name={icons.lock}/>{reason}</p>
    if not @page.used_in.is_empty() { <UsedInList used_in={@page.used_in}/> }
  } else {
    <SessionEditor id={id} entry={@page.row.entry} pieces={@pieces}/>
    if not @page.row.marked.is_empty() {
      <p class="page-form muted">
        "You've marked that you used your own {locale.list(@page.row.marked)}. That counts as a swap whatever you tick here, until you unmark it on the piece's screen."
      </p>
    }
  }
}

view SessionDetails(row: SessionRow) {
  live swapped = own_gear(row.swapped, row.marked)

  <header>
    <hgroup>
      <h1>"{row.drummer.name}'s session"</h1>
      <p>{stretch(row.entry.finished, row.entry.minutes)}</p>
    </hgroup>
  </header>
  <dl class="stats">
    <Stat label="Played" value={hours(row.entry.minutes)} hint=""/>
    <Stat
      label="Swapped for their own"
      value={@swapped.size.with_noun("piece", "pieces")}
      hint={locale.list(@swapped)}
    />
  </dl>
  if not row.entry.note.is_blank() { <blockquote class="note">{row.entry.note}</blockquote> }
}

view UsedInList(used_in: List<UsedIn>) {
  <section>
    <h2>"The charges that used it"</h2>
    <ul class="list">
      for charge in used_in {
        <li>
          <a href="/charges/{charge.charge_id}">
            "{charge.name}, replaced {locale.moment_date(charge.replaced)}"
          </a>
          if charge.is_canceled { <span class="badge">"Canceled"</span> }
        </li>
      }
    </ul>
  </section>
}
