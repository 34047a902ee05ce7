// Where a keeper adds a piece, or corrects one.
import drafts
import editing { Draft }
import router
import ../../share/gear { Place }
import ../../share/prices { Currency }
import ../../src/account
import ../../src/kit { Details }
import ../../src/upkeep
import ./layout { Field, FormButtons, Shell }
import ./openings { opening }

view NewPieceScreen() at "/new-piece" in Shell {
  live me = await Server.account.me()
  var now = Clock.now().round_down(1m)
  live opened = opening("new piece", @now)
  var draft = Draft<Details>.blank().preset((edit new) => {
    new.place.set(:elsewhere)
    new.installed.set(@opened.start)
  })

  <title>"Add a piece"</title>
  <form
    class="page-form"
    edits={edit @draft}
    key={1}
    on.submit={
      spot_id = await Server.upkeep.add(form)
      router.push("/kit/{spot_id}")
    }
  >
    <h1>"Add a piece"</h1>
    <PieceFields details={edit @draft} currency={@me.currency}/>
    <drafts.Autosave name="new piece"/>
    <FormButtons accept="Add to the kit" on.cancel={router.push("/")}/>
  </form>
}

view EditPieceScreen(spot_id: Text) at "/kit/{spot_id}/edit" in Shell {
  live me = await Server.account.me()
  live piece = await Server.kit.piece(spot_id)
  live details = @piece.details
  var draft = Draft.of(@details)

  <title>"Edit {@details.name}"</title>
  <form
    class="page-form"
    edits={edit @draft}
    key={@piece.piece_id}
    on.submit={
      await Server.upkeep.update(spot_id, form)
      router.push("/kit/{spot_id}")
    }
  >
    <h1>"Edit {@details.name}"</h1>
    <PieceFields details={edit @draft} currency={@me.currency}/>
    <drafts.Autosave name="details {@piece.piece_id}"/>
    <FormButtons accept="Save" on.cancel={router.push("/kit/{spot_id}")}/>
  </form>
}

view PieceFields(edit details: Draft<Details>, currency: Currency) {
  <div class="pair">
    <Field label="Name" value={edit @details.name} placeholder="Snare head" required/>
    <label>
      "Place in the drawing"
      <select value={edit @details.place}>
        for place in Place.all { <option value={place}>{place.title}</option> }
      </select>
    </label>
  </div>
  <Field label="Make and model" value={edit @details.model} placeholder="Optional"/>
  <div class="pair">
    <Field
      label="Price of a new one ({currency.code})"
      value={edit @details.price}
      inputmode="decimal"
      required
    />
    <Field label="Installed" type="datetime-local" value={edit @details.installed} required/>
  </div>
  <p class="muted">
    "Every session since it was installed counts toward it, including those that are already logged."
  </p>
}
