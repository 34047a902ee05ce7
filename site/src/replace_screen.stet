// Where a keeper records a replacement, and sees how it would be divided before they do.
import calls { Seen }
import drafts
import editing { Draft }
import icons { Icon }
import locale
import router
import ../../share/prices { Currency }
import ../../src/account
import ../../src/kit { KitPiece }
import ../../src/replacements { Regular, Replacement }
import ./layout { Field, FormButtons, Shell }
import ./net_changes { NetChanges }
import ./openings { opening }
import ./stakes { DrummerName, StakeTable }

// `redo` is the id of a canceled charge to start from. `piece_id` says which piece the form opened
// for. It's kept in the address, so that Back or a reload doesn't turn this into the next one's
// form.
view ReplaceScreen(
  id: Text,
  redo: Text? = none,
  edit piece_id: Text? = none,
) at "/kit/{id}/replace" in Shell {
  live me = await Server.account.me()
  live piece = await Server.kit.piece(id)
  live refusal = await Server.replacements.refusal(id, @piece_id)
  live suggested = await Server.replacements.suggestion(id, redo)
  live regulars = await Server.replacements.regulars()
  live opened_for = @piece_id else @piece.piece_id

  // A form that's open stays if its piece goes, but none is opened for a piece that has gone.
  var first_on_kit = @piece.piece_id

  task keep_piece {
    run while @piece_id is none

    @piece_id = @piece.piece_id
  }

  <title>"Replace {@piece.details.name}"</title>
  <header>
    <hgroup>
      <h1>"Replace {@piece.details.name}"</h1>
      if @refusal is none {
        <p>"The old one went on {locale.date_time(@piece.details.installed)}."</p>
      }
    </hgroup>
  </header>
  if @refusal is some(reason) {
    <div class="alert warning" role="status">
      <Icon name={icons.ban}/>
      <p>"{reason} " <a href="/kit/{id}">"See what's on the kit"</a></p>
    </div>
  }
  if @refusal is none or @opened_for == @first_on_kit {
    <div class="columns" style.gap="3rem">
      <ReplaceForm
        key={(@opened_for, redo)}
        piece={@piece}
        piece_id={@opened_for}
        redo={redo}
        refusal={@refusal}
        suggested={@suggested}
        regulars={@regulars}
        currency={@me.currency}
      />
      <LastLogged regulars={@regulars}/>
    </div>
  }
}

// `piece` is the one that's on the kit now. If that isn't `piece_id`'s, `refusal` says why.
view ReplaceForm(
  piece: KitPiece,
  piece_id: Text,
  redo: Text?,
  refusal: Text?,
  suggested: Replacement,
  regulars: List<Regular>,
  currency: Currency,
) {
  live decision = calls.deciding_on(piece.details)
  live name = "replace {piece_id} {redo else "anew"}"
  live opened = opening(@name, suggested)
  var draft = Draft<Replacement>.blank().preset((edit new) => new.set(@opened.start))
  live replaced = @draft.replaced.value() else suggested.replaced
  live preview =
    Server.replacements.preview(piece.id, @replaced, @draft.price.value() else suggested.price)
  live changes = Server.replacements.net_changes(piece.id, @replaced)

  <form
    edits={edit @draft}
    key={piece_id}
    on.submit={
      if refusal is some(reason) { fail calls.invalid(reason) }
      stakes = @preview else fail calls.invalid(
        "The shares are still being worked out. Check them, and press again."
      )
      // allow(unchecked-edit): The shares are meant to change as the keeper types and watches.
      charge_id = await Server.replacements.record(
        piece.id,
        piece_id,
        @decision.seen,
        Seen.of(stakes),
        redo,
        form,
      )
      router.push("/charges/{charge_id}")
    }
  >
    <div class="pair">
      <Field
        label="Price paid ({currency.code})"
        value={edit @draft.price}
        inputmode="decimal"
        required
      />
      <label>
        "Bought by"
        <select value={edit @draft.buyer_id}>
          for regular in regulars key regular.drummer.id {
            <option value={regular.drummer.id}>{regular.drummer.name}</option>
          }
        </select>
      </label>
    </div>
    <Field
      label="When the new one went on"
      type="datetime-local"
      value={edit @draft.replaced}
      required
    />
    <Field label="Make and model of the new one" value={edit @draft.model} placeholder="Optional"/>
    if refusal is none {
      <h2>"Who pays what"</h2>
      if @preview is some(stakes) and @draft.price.value() is not none {
        <StakeTable stakes={stakes} currency={currency}/>
      }
      if @changes is some(changes) { <NetChanges changes={changes}/> }
      <p class="muted">"The sessions that this uses will be frozen for good."</p>
    }
    <drafts.Autosave name={@name}/>
    <FormButtons accept="Record and charge" on.cancel={router.push("/kit/{piece.id}")}/>
  </form>
}

view LastLogged(regulars: List<Regular>) {
  <aside class="card stack">
    <h2>"Is everyone up to date?"</h2>
    <p class="muted">
      "A session that's logged afterward won't be in this charge. These are the latest so far."
    </p>
    <ul class="list">
      for regular in regulars key regular.drummer.id {
        last_played = regular.last_played else continue
        <li><div><DrummerName drummer={regular.drummer}/></div>{locale.date_time(last_played)}</li>
      }
    </ul>
  </aside>
}
