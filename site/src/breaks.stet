// Reporting that a piece has given out, and the notice that everyone then sees.
import calls
import icons { Icon }
import locale
import widgets/dialog
import ../../src/kit { KitPiece }
import ../../src/reports { Break }
import ./layout { Field, FormButtons }

pub view ReportButton(piece: KitPiece) {
  live decision = calls.deciding_on(piece.details.installed)
  var is_open = false

  if piece.broken is none {
    <button on.click={@is_open = true}>"Report a break"</button>
  }
  if @is_open {
    <dialog.Dialog aria-label="Report a break" on.close={@is_open = false}>
      <form
        on.submit={
          await Server.reports.add(piece.id, @decision.seen, form)
          @is_open = false
        }
      >
        <h2>"Report a break: {piece.details.name}"</h2>
        <p>
          "Saying so costs you nothing extra. Everyone pays for their own hours, whoever hit it last."
        </p>
        <Field
          label="What happened"
          name="damage"
          placeholder="Optional"
          autocomplete="off"
          autofocus
        />
        <FormButtons accept="Report it" on.cancel={@is_open = false}/>
      </form>
    </dialog.Dialog>
  }
}

pub view BreakNotice(piece: KitPiece, broken: Break, children: view()) {
  <div class="alert danger break">
    <Icon name={icons.triangle_alert}/>
    <div class="row">
      <p>
        <strong>"Broken: {piece.details.name}."</strong>
        " {broken.reporter} reported it on {locale.moment_date(broken.reported)}"
        if broken.damage.is_blank() { "." } else { ": “{broken.damage}”" }
      </p>
      children()
    </div>
  </div>
}

pub view WithdrawButton(piece: KitPiece, broken: Break) {
  live decision = calls.deciding_on(broken.reported)

  if broken.may_withdraw {
    <button class="small" on.click={await Server.reports.withdraw(piece.id, @decision.seen)}>
      "Withdraw the report"
    </button>
  }
}
