// One session. It's a form for whoever may change it.
import icons { Icon }
import locale
import ../../src/history { SessionPage }
import ../../src/sessions
import ./layout { Shell, Stat }
import ./session_forms { SessionEditor }
import ./wording { hours, stretch }

view SessionScreen(id: Text) at "/sessions/{id}" in Shell {
  live page = await Server.history.session(id)
  live pieces = await Server.sessions.swappable()

  <title>"{@page.drummer}'s session"</title>
  if @page.refusal is some(reason) {
    <SessionDetails page={@page}/>
    <p class="alert"><Icon name={icons.lock}/>{reason}</p>
  } else {
    <SessionEditor id={id} entry={@page.entry} pieces={@pieces}/>
  }
}

view SessionDetails(page: SessionPage) {
  <header>
    <hgroup>
      <h1>"{page.drummer}'s session"</h1>
      <p>{stretch(page.entry.finished, page.entry.minutes)}</p>
    </hgroup>
  </header>
  <dl class="stats">
    <Stat label="Played" value={hours(page.entry.minutes)} hint=""/>
    <Stat
      label="Swapped for their own"
      value={page.swapped.size.with_noun("piece", "pieces")}
      hint={locale.list(page.swapped)}
    />
  </dl>
  if not page.entry.note.is_blank() { <blockquote class="note">{page.entry.note}</blockquote> }
}
