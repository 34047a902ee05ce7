// Where a keeper records a replacement, and sees how it would be divided before they do.
import calls { Seen }
import editing { Draft }
import locale
import router
import ../../src/account
import ../../src/kit
import ../../src/replacements { Regular, Replacement }
import ./layout { Field, FormButtons, Shell }
import ./net_changes { NetChanges }
import ./stakes { DrummerName, StakeTable }

// `redo` is the id of a canceled charge to start from.
view ReplaceScreen(id: Text, redo: Text? = none) at "/kit/{id}/replace" in Shell {
  live me = await Server.account.me()
  live piece = await Server.kit.piece(id)
  live suggested = await Server.replacements.suggestion(id, redo)
  live regulars = await Server.replacements.regulars()
  live details = @piece.details
  live decision = calls.deciding_on(@details)
  var draft = Draft<Replacement>.blank().preset((edit new) => new.set(@suggested))
  live replaced = @draft.replaced.value() else @suggested.replaced
  live preview =
    Server.replacements.preview(id, @replaced, @draft.price.value() else @suggested.price)
  live changes = Server.replacements.net_changes(id, @replaced)

  <title>"Replace {@details.name}"</title>
  <header>
    <hgroup>
      <h1>"Replace {@details.name}"</h1>
      <p>"The old one went on {locale.date_time(@details.installed)}."</p>
    </hgroup>
  </header>
  <div class="columns" style.gap="3rem">
    <form
      edits={edit @draft}
      key={id}
      on.submit={
        stakes = @preview else fail calls.invalid(
          "The shares are still being worked out. Check them, and press again."
        )
        // allow(unchecked-edit): The shares are meant to change as the keeper types and watches.
        charge_id =
          await Server.replacements.record(id, @decision.seen, Seen.of(stakes), redo, form)
        router.push("/charges/{charge_id}")
      }
    >
      <div class="pair">
        <Field
          label="Price paid ({@me.currency.code})"
          value={edit @draft.price}
          inputmode="decimal"
          required
        />
        <label>
          "Bought by"
          <select value={edit @draft.buyer_id}>
            for regular in @regulars key regular.drummer.id {
              <option value={regular.drummer.id}>{regular.drummer.name}</option>
            }
          </select>
        </label>
      </div>
      <Field
        label="When the new one went on"
        type="datetime-local"
        value={edit @draft.replaced}
        required
      />
      <Field
        label="Make and model of the new one"
        value={edit @draft.model}
        placeholder="Optional"
      />
      <h2>"Who pays what"</h2>
      if @preview is some(stakes) and @draft.price.value() is not none {
        <StakeTable stakes={stakes} currency={@me.currency}/>
      }
      if @changes is some(changes) { <NetChanges changes={changes}/> }
      <p class="muted">"The sessions that this uses will be frozen for good."</p>
      <FormButtons accept="Record and charge" on.cancel={router.push("/kit/{id}")}/>
    </form>
    <LastLogged regulars={@regulars}/>
  </div>
}

view LastLogged(regulars: List<Regular>) {
  <aside class="card stack">
    <h2>"Is everyone up to date?"</h2>
    <p class="muted">
      "A session that's logged afterward won't be in this charge. These are the latest so far."
    </p>
    <ul class="list">
      for regular in regulars key regular.drummer.id {
        last_played = regular.last_played else continue
        <li><div><DrummerName drummer={regular.drummer}/></div>{locale.date_time(last_played)}</li>
      }
    </ul>
  </aside>
}
