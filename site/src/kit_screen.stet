// The first screen, which has the kit and what everyone is building up on it.
import icons { Icon }
import extra/data_table { column }
import ../../share/prices { Currency }
import ../../src/account
import ../../src/balances
import ../../src/kit { KitPiece, Total }
import ../../src/marks
import ../../src/payments
import ../../src/upkeep
import ./balance_list { Headline }
import ./breaks { BreakNotice }
import ./kit_drawing { KitDrawing }
import ./layout { LogButton, Shell, Stat }
import ./payment_list { WaitingNotice }
import ./session_marks { MarkNotice }
import ./stakes { DrummerName, StakeBar }
import ./wording { hours, money }

view KitScreen() at "/" in Shell {
  live me = await Server.account.me()
  live balance = await Server.balances.mine()
  live waiting = await Server.payments.waiting()
  live room = await Server.kit.overview()
  live markable = await Server.marks.open_spots()

  <title>"The kit"</title>
  <header>
    <hgroup>
      <h1>"The kit"</h1><p>"When a piece gives out, you pay for your hours on it."</p>
    </hgroup>
    if not @room.pieces.is_empty() { <LogButton/> }
  </header>
  for piece in @room.pieces {
    broken = piece.broken else continue
    <BreakNotice piece={piece} broken={broken}>
      if @me.is_keeper {
        <a class="button small" href="/kit/{piece.spot_id}/replace">"Record replacement"</a>
      }
    </BreakNotice>
  }
  for payment in @waiting if payment.payee.id == @me.id {
    <WaitingNotice payment={payment} currency={@me.currency}/>
  }
  if not @markable.is_empty() { <MarkNotice spots={@markable}/> }
  if @room.pieces.is_empty() {
    if @balance != 0 {
      <dl class="stats"><Headline balance={@balance} currency={@me.currency}/></dl>
    }
    <NoKit is_keeper={@me.is_keeper}/>
  } else {
    <dl class="stats">
      <Stat
        label="You're building up"
        value={money(@room.pieces.sum(piece => piece.my_amount), @me.currency)}
        hint="if everything broke today"
      />
      <Headline balance={@balance} currency={@me.currency}/>
    </dl>
    <div class="stage">
      if @room.pieces.any(piece => piece.details.place is not :elsewhere) {
        <figure>
          <KitDrawing pieces={@room.pieces} currency={@me.currency}/>
          <figcaption class="muted">
            "Each ring shows who has played the piece, and the figure is your share. Pick one to see more, or to report a break."
          </figcaption>
        </figure>
      }
      <Totals totals={@room.totals} currency={@me.currency}/>
    </div>
    <section>
      <header>
        <h2>"Piece by piece"</h2>
        if @me.is_keeper {
          <a class="button" href="/new-piece"><Icon name={icons.plus}/>"Add a piece"</a>
        }
      </header>
      <PieceTable pieces={@room.pieces} currency={@me.currency}/>
    </section>
  }
}

view NoKit(is_keeper: Bool) {
  <div class="empty">
    <Icon name={icons.drum}/>
    <h2>"There's no kit here yet"</h2>
    if is_keeper {
      <p>
        "Start with five drums, hi-hats, a crash and a ride. You can then correct their prices and dates."
      </p>
      <div class="row">
        <button class="primary" on.click={await Server.upkeep.add_standard_kit()}>
          "Set up a standard kit"
        </button>
        <a class="button" href="/new-piece">"Add pieces one by one"</a>
      </div>
    } else {
      <p>"Once the room's keeper has added it, you'll see your share of each piece here."</p>
    }
  </div>
}

view Totals(totals: List<Total>, currency: Currency) {
  <div class="totals">
    <h2>"Everyone's share so far"</h2>
    if totals.is_empty() { <p class="muted">"Nobody has played this gear yet."</p> }
    <ul class="list">
      for total in totals key total.drummer.id {
        <li>
          <div><DrummerName drummer={total.drummer}/></div>
          <span class="number">{money(total.amount, currency)}</span>
        </li>
      }
    </ul>
  </div>
}

view PieceTable(pieces: List<KitPiece>, currency: Currency) {
  live columns = [
    column("details.name", "Piece"),
    column("stakes", "Who wore it", width: 300, has_data: false),
    column("minutes", "Played", cell_class: "wide-only"),
    column("my_minutes", "By you"),
    column("details.price", "New one", cell_class: "wide-only"),
    column("my_amount", "Your share", cell_class: "card-top"),
  ]
  live table = data_table.table(pieces, piece => piece.spot_id, @columns, is_paged: false)

  <data_table.Table table={@table} label="Pieces">
    view cell(piece, field) {
      match field {
        "details.name" => {
          <a class="row-link" href="/kit/{piece.spot_id}">{piece.details.name}</a>
          if piece.broken is not none { <span class="badge danger trailing">"Broken"</span> }
          if not piece.details.model.is_blank() {
            <small class="muted model">{piece.details.model}</small>
          }
        }
        "stakes" => <StakeBar stakes={piece.stakes}/>
        "minutes" => "{hours(piece.minutes)}"
        "my_minutes" => "{hours(piece.my_minutes)}"
        "details.price" => "{money(piece.details.price, currency)}"
        else => <strong>{money(piece.my_amount, currency)}</strong>
      }
    }
  </data_table.Table>
}
