// One piece, with how its price would be divided if it broke now.
import calls
import icons { Icon }
import locale
import router
import widgets/dialog
import widgets/menus
import ../../src/account
import ../../src/charges
import ../../src/corrections
import ../../src/kit { KitPiece }
import ../../src/marks
import ../../src/upkeep
import ./breaks { BreakNotice, ReportButton, WithdrawButton }
import ./charges_screen { ChargeTable }
import ./layout { Shell, Stat }
import ./net_changes { NetChanges }
import ./session_marks { MarkSection }
import ./stakes { StakeTable }
import ./wording { hours, money }

view PieceScreen(spot_id: Text) at "/kit/{spot_id}" in Shell {
  live me = await Server.account.me()
  live piece = await Server.kit.piece(spot_id)
  live earlier = await Server.charges.list(spot_id)
  live changes = await Server.corrections.for_piece(spot_id)
  live own = await Server.marks.for_piece(spot_id)
  live details = @piece.details

  <title>{@details.name}</title>
  <header>
    <hgroup>
      <h1>{@details.name}</h1>
      <p>
        if not @details.model.is_blank() { "{@details.model} · " }
        "On the kit since {locale.date_time(@details.installed)}"
      </p>
    </hgroup>
    <div class="row">
      <ReportButton piece={@piece}/>
      if @me.is_keeper { <KeeperButtons piece={@piece}/> }
    </div>
  </header>
  if @piece.broken is some(broken) {
    <BreakNotice piece={@piece} broken={broken}>
      <WithdrawButton piece={@piece} broken={broken}/>
    </BreakNotice>
  }
  <dl class="stats">
    <Stat
      label="Your share"
      value={money(@piece.my_amount, @me.currency)}
      hint="if it broke today"
    />
    <Stat label="Played" value={hours(@piece.minutes)} hint="{hours(@piece.my_minutes)} by you"/>
    <Stat
      label="A new one"
      value={money(@details.price, @me.currency)}
      hint="is what the keeper expects"
    />
  </dl>
  <section>
    <h2>"If it broke today"</h2>
    <StakeTable stakes={@piece.stakes} currency={@me.currency}/>
  </section>
  <NetChanges changes={@changes}/>
  if not @own.sessions.is_empty() { <MarkSection spot_id={spot_id} marks={@own}/> }
  if not @earlier.is_empty() {
    <section>
      <h2>"The ones before it"</h2>
      <ChargeTable rows={@earlier} currency={@me.currency}/>
    </section>
  }
}

view KeeperButtons(piece: KitPiece) {
  live decision = calls.deciding_on(piece.details)

  fn retire() {
    is_sure = await dialog.confirm(
      "Take {piece.details.name} off the kit?",
      detail: "Nobody will be charged for it, any earlier charges become final, and this can't be undone. If it broke, record a replacement instead.",
      accept: "Take it off",
      is_destructive: true,
    )
    if not is_sure { return }
    await Server.upkeep.retire(piece.spot_id, @decision.seen)
    router.push("/")
  }

  <div class="row">
    <a class="button primary" href="/kit/{piece.spot_id}/replace">"Record replacement"</a>
    <menus.Menu class="icon" aria-label="More">
      view label() { <Icon name={icons.ellipsis}/> }
      <menus.MenuLink href="/kit/{piece.spot_id}/edit">"Edit details"</menus.MenuLink>
      <menus.MenuItem on.click={await retire()}>"Take off the kit"</menus.MenuItem>
    </menus.Menu>
  </div>
}
