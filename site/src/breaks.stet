// Reporting that a piece has given out, and the notice that everyone then sees.
import calls
import icons { Icon }
import locale
import widgets/dialog
import ../../src/kit { KitPiece }
import ../../src/reports { Break }
import ./layout { Field, FormButtons }

pub view ReportButton(piece: KitPiece) {
  // The id of the piece that the form opened for, while it's open.
  var opened_for: Text? = none

  if piece.broken is none {
    <button on.click={@opened_for = piece.piece_id}>"Report a break"</button>
  }
  if @opened_for is some(piece_id) {
    <dialog.Dialog aria-label="Report a break" on.close={@opened_for = none}>
      <form
        on.submit={
          await Server.reports.add(piece.spot_id, piece_id, form)
          if @opened_for == piece_id { @opened_for = none }
        }
      >
        <h2>"Report a break: {piece.details.name}"</h2>
        <p>
          "Saying so costs you nothing extra. Everyone pays for their own hours, whoever hit it last."
        </p>
        <Field
          label="What happened"
          name="damage"
          placeholder="Optional"
          autocomplete="off"
          autofocus
        />
        <FormButtons accept="Report it" on.cancel={@opened_for = none}/>
      </form>
    </dialog.Dialog>
  }
}

pub view BreakNotice(piece: KitPiece, broken: Break, children: view()) {
  <div class="alert danger break">
    <Icon name={icons.triangle_alert}/>
    <div class="row">
      <p>
        <strong>"Broken: {piece.details.name}."</strong>
        " {broken.reporter} reported it on {locale.moment_date(broken.reported)}"
        if broken.damage.is_blank() { "." } else { ": “{broken.damage}”" }
      </p>
      children()
    </div>
  </div>
}

pub view WithdrawButton(piece: KitPiece, broken: Break) {
  live decision = calls.deciding_on(broken.reported)

  if broken.may_withdraw {
    <button class="small" on.click={await Server.reports.withdraw(piece.spot_id, @decision.seen)}>
      "Withdraw the report"
    </button>
  }
}
