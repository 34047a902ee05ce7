// One session. It's a form for whoever may change it.
import icons { Icon }
import locale
import ../../src/history { SessionRow }
import ../../src/sessions
import ./layout { Shell, Stat }
import ./session_forms { SessionEditor }
import ./wording { hours, stretch }

view SessionScreen(id: Text) at "/sessions/{id}" in Shell {
  live page = await Server.history.session(id)
  live pieces = await Server.sessions.swappable()

  <title>"{@page.row.drummer.name}'s session"</title>
  if @page.refusal is some(reason) {
    <SessionDetails row={@page.row}/>
    <p class="alert"><Icon name={icons.lock}/>{reason}</p>
  } else {
    <SessionEditor id={id} entry={@page.row.entry} pieces={@pieces}/>
  }
}

view SessionDetails(row: SessionRow) {
  <header>
    <hgroup>
      <h1>"{row.drummer.name}'s session"</h1>
      <p>{stretch(row.entry.finished, row.entry.minutes)}</p>
    </hgroup>
  </header>
  <dl class="stats">
    <Stat label="Played" value={hours(row.entry.minutes)} hint=""/>
    <Stat
      label="Swapped for their own"
      value={row.swapped.size.with_noun("piece", "pieces")}
      hint={locale.list(row.swapped)}
    />
  </dl>
  if not row.entry.note.is_blank() { <blockquote class="note">{row.entry.note}</blockquote> }
}
