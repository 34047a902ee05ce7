// Where a drummer logs a session, or corrects one.
import calls
import drafts
import editing { Draft }
import locale
import router
import widgets/dialog
import widgets/toasts
import ../../share/playing { Length }
import ../../src/history
import ../../src/sessions { Entry, Swappable }
import ./layout { Field, FormButtons, Shell }
import ./openings { opening }
import ./wording { hours, stretch }

// The form starts as a session that has just ended, and otherwise follows the drummer's habit.
view LogScreen() at "/log" in Shell {
  live pieces = await Server.sessions.swappable()
  live habit = await Server.sessions.habit()
  var now = Clock.now().round_down(5m)
  live opened =
    opening("log", Entry { finished: @now, minutes: @habit.minutes, swapped: @habit.swapped })
  var draft = Draft<Entry>.blank().preset((edit new) => new.set(@opened.start))

  <title>"Log a session"</title>
  <form
    class="page-form"
    edits={edit @draft}
    key={1}
    on.submit={
      logged = await Server.sessions.log(form)
      announce("logged", logged.missed)
      router.push("/")
    }
  >
    <h1>"Log a session"</h1>
    <EntryFields entry={edit @draft} pieces={@pieces}/>
    <drafts.Autosave name="log"/>
    <FormButtons accept="Log it" on.cancel={router.push("/")}/>
  </form>
}

// `missed` names the pieces that the session came too late for.
fn announce(done: Str, missed: [Text]) {
  if missed.is_empty() {
    return toasts.show("Your session has been {done}.", kind: :success)
  }

  toasts.show(
    "It's {done}, but too late to count toward {locale.list(missed)}. Please tell the keeper.",
    kind: :warning,
    duration: 15s,
  )
}

pub view SessionEditor(id: Text, entry: Entry, pieces: List<Swappable>) {
  live decision = calls.deciding_on(entry)
  var draft = Draft.of(entry)

  fn delete() {
    if await dialog.confirm("Delete this session?", accept: "Delete it", is_destructive: true) {
      await Server.sessions.delete(id, @decision.seen)
      router.replace("/sessions")
    }
  }

  <form
    class="page-form"
    edits={edit @draft}
    key={id}
    on.submit={
      await Server.sessions.update(id, form)
      saved = await Server.history.session(id)
      announce("saved", saved.missed)
      router.push("/sessions")
    }
  >
    <header class="row">
      <h1>"Your session"</h1>
      <button type="button" class="ghost danger end" on.click={await delete()}>"Delete"</button>
    </header>
    <EntryFields entry={edit @draft} pieces={pieces}/>
    <drafts.Autosave name="session"/>
    <FormButtons accept="Save" on.cancel={router.push("/sessions")}/>
  </form>
}

const usual_lengths: List<Length> = [30, 45, 60, 90, 120, 180]

view EntryFields(edit entry: Draft<Entry>, pieces: List<Swappable>) {
  <fieldset>
    <legend>"How long did you play?"</legend>
    <div class="segmented lengths">
      for length in usual_lengths {
        <button
          type="button"
          aria-pressed={@entry.minutes.value() == length}
          on.click={@entry.minutes.set(length)}
        >
          {hours(length)}
        </button>
      }
    </div>
    <div class="pair">
      <Field label="Minutes played" value={edit @entry.minutes} inputmode="numeric" required/>
      <Field label="Finished" type="datetime-local" value={edit @entry.finished} required/>
    </div>
    if @entry.finished.value() is some(finished) and @entry.minutes.value() is some(minutes) {
      <output class="muted">{stretch(finished, minutes)}</output>
    }
  </fieldset>
  if not pieces.is_empty() {
    <fieldset>
      <legend>"Did you swap anything for your own?"</legend>
      <p class="muted">"This session won't count toward the pieces that you tick."</p>
      <div class="swaps">
        for piece in pieces {
          <label>
            <input type="checkbox" value={piece.id} checked={edit @entry.swapped}/> {piece.name}
          </label>
        }
      </div>
    </fieldset>
  }
  <label>
    "Note to self"
    <textarea
      value={edit @entry.note}
      placeholder="What you worked on. Only you can see this."
    ></textarea>
  </label>
}
