// A form that's left open has to keep to its own piece.
import calls { Seen }
import test_tabs { css, wait }
import server/scenarios { move_clock }
import ./cancellations
import ./charges
import ./helpers { billed, id_of, log_session, march, recording, replace_piece, rows_of }
import ./kit
import ./main { play }
import ./replacements { Replacement }
import ./rooms { UnbilledRoom, unbilled_room }

with scenarios

const model_field = "Make and model of the new one"

test "a form whose piece has been replaced on another device records nothing, however often it's pressed"
    with test_tabs {
  play(() => {
    room = unbilled_room()
    move_clock(10 * 24h)
    _ = log_session(room.cy, march(12, 18), 60)
    tab = room.keeper.open_tab("/kit/{room.crash}")
    tab.click("Record replacement")
    tab.type("Price paid (USD)", "100.00")
    tab.type(model_field, "B")
    charge = replace_piece(room.crash, 100, march(10, 12))
    for _ in 0..3 {
      wait(2s)
      tab.click("Record and charge")
      expect room.ann.send(Server.charges.list(none)).size == 1
      expect tab.has_text(css("form"), "has already been replaced")
    }

    expect billed(room.ann, charge) == "ann 180 60.00, bo 60 20.00, cy 60 20.00"
    tab.reload()
    expect tab.has_text(css("main"), "has already been replaced") and tab.count(css("form")) == 0

    tab.click("Kit")
    tab.click("Crash")
    tab.click("Record replacement")
    expect tab.value(model_field) == ""
    tab.type("Price paid (USD)", "80")
    tab.type("When the new one went on", "2027-03-20T12:00")
    tab.click("Record and charge")
    expect rows_of(tab, "Shares") == ["cy | 1h | 100.0% | $80.00"]
  })
}

test "a form that's gone back to is still for its own piece, and has its entries once that's back"
    with test_tabs {
  play(() => {
    room = unbilled_room()
    tab = room.keeper.open_tab("/kit/{room.crash}/replace")
    tab.type(model_field, "B")
    tab.click("Sessions")
    charge = replace_piece(room.crash, 100, march(10, 12))
    tab.back()
    wait(2s)
    tab.click("Record and charge")
    expect tab.has_text(css("form"), "has already been replaced")
    expect room.ann.send(Server.charges.list(none)).size == 1
    tab.reload()
    wait(2m)
    room.keeper.send(Server.cancellations.cancel(charge))
    wait(2s)
    expect tab.value(model_field) == "B"
  })
}

table PieceForm | field: Str                      | button: Str {
  replacement   | "Make and model of the new one" | "Record and charge"
  report        | "What happened"                 | "Report it"
  details       | "Make and model"                | "Save"
}

type Swap = buy | cancel_latest | redo

// Has another device take these steps, and returns whether the piece that `charge_id` put on is
// then on the kit. Pieces that take each other's place have the same date, price and model.
fn is_on_kit_after(room: UnbilledRoom, charge_id: Str, swaps: [Swap]) -> Bool {
  // Each charge, and whether it puts that piece on.
  var standing: List<(Text, Bool)> = [(charge_id, true)], canceled = List<(Text, Bool)>()
  for swap in swaps {
    date = march(10 + standing.size, 12)
    match swap {
      :buy => {
        standing.push((replace_piece(room.crash, 240, date), false))
        canceled.clear()
      }
      :cancel_latest => {
        latest = standing.pop() else continue
        room.keeper.send(Server.cancellations.cancel(latest.0))
        canceled.push(latest)
      }
      :redo => {
        (id, is_it) = canceled.pop() else continue
        standing.push((room.keeper.send(recording(room.crash, 240, date, redo: id)), is_it))
      }
    }

    wait(2s)
  }

  standing.last()?.1 == true
}

// Whether what was typed in a piece's form is saved, if it's pressed three times after these steps.
// It has to be just when its own piece is on the kit, unless the form was taken away meanwhile.
fn check_form(kind: PieceForm, swaps: [Swap], is_reloaded: Bool) {
  play(() => {
    room = unbilled_room()
    charge_id = replace_piece(room.crash, 240, march(10, 12))
    tab = room.keeper.open_tab(match kind {
      :replacement => "/kit/{room.crash}/replace"
      :report => "/kit/{room.crash}"
      :details => "/kit/{room.crash}/edit"
    })

    if kind is :report { tab.click("Report a break") }
    tab.type(kind.field, "Typed")
    is_on_kit = is_on_kit_after(room, charge_id, swaps)
    charge_count = room.ann.send(Server.charges.list(none)).size
    if is_reloaded { tab.reload() }
    for _ in 0..3 {
      if tab.is_visible(kind.button) { tab.click(kind.button) }
      wait(2s)
    }

    crash = room.ann.send(Server.kit.piece(room.crash))
    is_saved = crash.details.model == "Typed" or crash.broken?.damage == "Typed"
    if not is_on_kit {
      expect not is_saved and room.ann.send(Server.charges.list(none)).size == charge_count
    } else if not is_reloaded and kind is not :details {
      expect is_saved
    }
  })
}

test "a form acts only on the piece that it opened for" (
  kind: PieceForm,
  swaps: [Swap; 3],
  is_reloaded: Bool,
) with test_tabs {
  set_time_limit(5m)
  check_form(kind, swaps, is_reloaded)
}

test "a form tells its piece from one just like it, and knows it when it's back" with test_tabs {
  set_time_limit(5m)
  kind = PieceForm.all[each(0..3)]
  check_form(kind, [:cancel_latest, each(Swap.buy, Swap.redo)], false)
}

test "the server charges only for the form's own piece, whatever else the page has caught up with" {
  play(() => {
    room = unbilled_room()
    first = replace_piece(room.crash, 240, march(10, 12))
    opened = room.keeper.send(Server.kit.piece(room.crash))
    stakes = room.keeper.send(Server.replacements.preview(room.crash, march(15, 12), 80))
    entered = Replacement {
      price: 80,
      replaced: march(15, 12),
      buyer_id: id_of(room.ann),
      model: "",
    }

    stale = Server.replacements.record(
      room.crash,
      opened.piece_id,
      Seen.of(opened.details),
      Seen.of(stakes),
      none,
      entered,
    )
    room.keeper.send(Server.cancellations.cancel(first))
    _ = replace_piece(room.crash, 240, march(10, 12))
    expect room.keeper.send(Server.kit.piece(room.crash)).details == opened.details
    expect room.keeper.send(stale) fails e and e.message.contains("when a charge was canceled")
  })
}
