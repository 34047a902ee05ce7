// Where a keeper records a replacement, and sees how it would be divided before they do.
import calls { Seen }
import drafts
import editing { Draft }
import icons { Icon }
import locale
import router
import ../../share/prices { Currency }
import ../../src/account
import ../../src/kit { KitPiece }
import ../../src/replacements { Regular, Replacement }
import ./layout { Field, FormButtons, Shell }
import ./net_changes { NetChanges }
import ./openings { opening }
import ./stakes { DrummerName, StakeTable }

// Which piece the form is for. A link names none, and means the one that's on the kit. That's then
// put in the address, so that Back or a reload doesn't turn this into the next piece's form.
helper form_piece(in_address: Text?, on_kit: Text, on.keep: Text) {
  var on_kit_at_opening = on_kit

  pub live id = in_address else on_kit
  pub live was_on_kit = @id == @on_kit_at_opening

  task keep_in_address {
    run while in_address is none

    on.keep(on_kit)
  }
}

// `redo` is the id of a canceled charge to start from.
view ReplaceScreen(
  spot_id: Text,
  redo: Text? = none,
  edit piece_id: Text? = none,
) at "/kit/{spot_id}/replace" in Shell {
  live me = await Server.account.me()
  live on_kit = await Server.kit.piece(spot_id)
  live refusal = await Server.replacements.refusal(spot_id, @piece_id)
  live suggested = await Server.replacements.suggestion(spot_id, redo)
  live regulars = await Server.replacements.regulars()
  live own_piece = form_piece(@piece_id, @on_kit.piece_id, on.keep: @piece_id = value)

  <title>"Replace {@on_kit.details.name}"</title>
  <header>
    <hgroup>
      <h1>"Replace {@on_kit.details.name}"</h1>
      if @refusal is none {
        <p>"The old one went on {locale.date_time(@on_kit.details.installed)}."</p>
      }
    </hgroup>
  </header>
  if @refusal is some(reason) {
    <div class="alert warning" role="status">
      <Icon name={icons.ban}/>
      <p>"{reason} " <a href="/kit/{spot_id}">"See what's on the kit"</a></p>
    </div>
  }

  // A form that's open stays if its piece goes, but none is opened for a piece that has gone.
  if @refusal is none or @own_piece.was_on_kit {
    <div class="columns" style.gap="3rem">
      <ReplaceForm
        key={(@own_piece.id, redo)}
        on_kit={@on_kit}
        piece_id={@own_piece.id}
        redo={redo}
        refusal={@refusal}
        suggested={@suggested}
        regulars={@regulars}
        currency={@me.currency}
      />
      <LastLogged regulars={@regulars}/>
    </div>
  }
}

// The form is for `piece_id`. If another piece is on the kit by now, `refusal` says why.
view ReplaceForm(
  on_kit: KitPiece,
  piece_id: Text,
  redo: Text?,
  refusal: Text?,
  suggested: Replacement,
  regulars: List<Regular>,
  currency: Currency,
) {
  live decision = calls.deciding_on(on_kit.details)
  live name = "replace {piece_id} {redo else "anew"}"
  live opened = opening(@name, suggested)
  var draft = Draft<Replacement>.blank().preset((edit new) => new.set(@opened.start))
  live replaced = @draft.replaced.value() else suggested.replaced
  live preview = Server.replacements.preview(
    on_kit.spot_id,
    @replaced,
    @draft.price.value() else suggested.price,
  )
  live changes = Server.replacements.net_changes(on_kit.spot_id, @replaced)

  <form
    edits={edit @draft}
    key={piece_id}
    on.submit={
      if refusal is some(reason) { fail calls.invalid(reason) }
      stakes = @preview else fail calls.invalid(
        "The shares are still being worked out. Check them, and press again."
      )
      // allow(unchecked-edit): The shares are meant to change as the keeper types and watches.
      charge_id = await Server.replacements.record(
        on_kit.spot_id,
        piece_id,
        @decision.seen,
        Seen.of(stakes),
        redo,
        form,
      )
      router.push("/charges/{charge_id}")
    }
  >
    <div class="pair">
      <Field
        label="Price paid ({currency.code})"
        value={edit @draft.price}
        inputmode="decimal"
        required
      />
      <label>
        "Bought by"
        <select value={edit @draft.buyer_id}>
          for regular in regulars key regular.drummer.id {
            <option value={regular.drummer.id}>{regular.drummer.name}</option>
          }
        </select>
      </label>
    </div>
    <Field
      label="When the new one went on"
      type="datetime-local"
      value={edit @draft.replaced}
      required
    />
    <Field label="Make and model of the new one" value={edit @draft.model} placeholder="Optional"/>
    if refusal is none {
      <h2>"Who pays what"</h2>
      if @preview is some(stakes) and @draft.price.value() is not none {
        <StakeTable stakes={stakes} currency={currency}/>
      }
      if @changes is some(changes) { <NetChanges changes={changes}/> }
      <p class="muted">"The sessions that this uses will be frozen for good."</p>
    }
    <drafts.Autosave name={@name}/>
    <FormButtons accept="Record and charge" on.cancel={router.push("/kit/{on_kit.spot_id}")}/>
  </form>
}

view LastLogged(regulars: List<Regular>) {
  <aside class="card stack">
    <h2>"Is everyone up to date?"</h2>
    <p class="muted">
      "A session that's logged afterward won't be in this charge. These are the latest so far."
    </p>
    <ul class="list">
      for regular in regulars key regular.drummer.id {
        last_played = regular.last_played else continue
        <li><div><DrummerName drummer={regular.drummer}/></div>{locale.date_time(last_played)}</li>
      }
    </ul>
  </aside>
}
