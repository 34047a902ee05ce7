import calls { Seen }
import test_tabs { css, wait }
import server/scenarios { TestClient, kill, move_clock, start }
import ./cancellations
import ./charges
import ./earlier { play_canceled_room }
import ./helpers {
  balances_of, billed, id_of, log_session, march, recording, replace_piece, reporting, rows_of,
}
import ./kit
import ./main { play }
import ./replacements { Replacement }
import ./rooms { UnbilledRoom, billed_room, unbilled_room }
import ./upkeep

with scenarios

// Returns the charges for the first crash and for model B, which have both been canceled. B was
// replaced by C, which Cy reported. It's March 30.
fn cancel_two_charges(room: UnbilledRoom) -> (Text, Text) {
  move_clock(10 * 24h)
  _ = log_session(room.cy, march(12, 18), 60)
  first = room.keeper.send(recording(room.crash, 240, march(10, 12), model: "B"))
  second = room.keeper.send(recording(room.crash, 200, march(20, 12), id_of(room.bo), model: "C"))
  room.cy.send(reporting(room.crash, "C is cracked"))
  for id in [second, first] { room.keeper.send(Server.cancellations.cancel(id)) }
  (first, second)
}

fn offers_redo(keeper: TestClient, charge_id: Str) -> Bool {
  tab = keeper.open_tab("/charges/{charge_id}")
  is_offered = tab.is_visible("Record it again")
  tab.close()
  is_offered
}

test "a canceled charge can't be recorded again for a piece that has taken its piece's place"
    with test_tabs {
  play(() => {
    room = unbilled_room()
    (first, second) = cancel_two_charges(room)
    _ = room.keeper.send(recording(room.crash, 240, march(each(25, 5, 10), 12), model: "X"))
    _ = log_session(room.cy, march(27, 18), 60)
    for id in [first, second] {
      expect not offers_redo(room.keeper, id)
      expect room.keeper.send(Server.replacements.suggestion(room.crash, id)) fails e
        and e.message.contains("can't be recorded again")
      expect room.keeper.send(recording(room.crash, 200, march(29, 12), redo: id)) fails e
        and e.message.contains("can't be recorded again")
    }

    crash = room.ann.send(Server.kit.piece(room.crash))
    expect crash.details.model == "X" and crash.broken is none
  })
}

test "recording a charge again puts the same piece on, even with another date and model"
    with test_tabs {
  play(() => {
    room = unbilled_room()
    (first, second) = cancel_two_charges(room)
    expect not offers_redo(room.keeper, second)
    tab = room.keeper.open_tab("/charges/{first}")
    tab.click("Record it again")
    tab.type("When the new one went on", "2027-03-11T12:00")
    tab.type("Make and model of the new one", "B2")
    tab.click("Record and charge")
    expect rows_of(tab, "Shares")
      == ["ann | 3h | 60.0% | $144.00", "bo | 1h | 20.0% | $48.00", "cy | 1h | 20.0% | $48.00"]
    expect offers_redo(room.keeper, second) and not offers_redo(room.keeper, first)

    kill()
    start([])
    tab.visit("/charges/{second}")
    tab.click("Record it again")
    tab.click("Record and charge")
    expect rows_of(tab, "Shares") == ["cy | 1h | 100.0% | $200.00"]
    expect balances_of(room.ann) == "Keeper 240.00, ann -144.00, bo 152.00, cy -248.00"
    crash = room.ann.send(Server.kit.piece(room.crash))
    expect crash.details.model == "C" and crash.broken?.damage == "C is cracked"
  })
}

test "a canceled charge can't be recorded again once its piece has been taken off the kit"
    with test_tabs {
  play(() => {
    room = billed_room()
    room.keeper.send(Server.cancellations.cancel(room.crash_charge))
    expect offers_redo(room.keeper, room.crash_charge)
    again = recording(room.crash, 240, march(10, 12), redo: room.crash_charge)

    crash = room.keeper.send(Server.kit.piece(room.crash)).details
    room.keeper.send(Server.upkeep.retire(room.crash, Seen.of(crash)))
    expect not offers_redo(room.keeper, room.crash_charge)
    expect room.keeper.send(Server.replacements.suggestion(room.crash, room.crash_charge)) fails e
      and e.message == "That piece has been taken off the kit."
    expect room.keeper.send(again) fails e and e.message == "That piece has been taken off the kit."
    expect balances_of(room.ann) == "Keeper 0.00, ann -48.00, bo 74.00, cy -26.00"
  })
}

test "two canceled charges for one piece each fill in their own form, until one is recorded again"
    with test_tabs {
  play(() => {
    room = unbilled_room()
    first = replace_piece(room.crash, 240, march(10, 12))
    room.keeper.send(Server.cancellations.cancel(first))
    second =
      room.keeper.send(recording(room.crash, 200, march(11, 12), id_of(room.bo), redo: first))
    room.keeper.send(Server.cancellations.cancel(second))

    tab = room.keeper.open_tab("/")
    labels: [Str] = ["Price paid (USD)", "When the new one went on", "Bought by"]
    filled_in: List<List<Text>> = [
      ["240.00", "2027-03-10T12:00", id_of(room.keeper)],
      ["200.00", "2027-03-11T12:00", id_of(room.bo)],
    ]
    for i, id in [first, second] {
      tab.visit("/charges/{id}")
      tab.click("Record it again")
      expect labels.map(label => tab.value(label)) == filled_in[i]
    }

    tab.click("Record and charge")
    expect balances_of(room.ann) == "Keeper 0.00, ann -120.00, bo 160.00, cy -40.00"
    expect not offers_redo(room.keeper, first) and not offers_redo(room.keeper, second)
  })
}

test "an earlier release's charge can be recorded again just if its piece is known to be on the kit" {
  play_canceled_room((keeper, ids) => {
    receipts = ids.map(id => keeper.send(Server.charges.receipt(id)))
    expect receipts.map(it => it.canceled?.may_redo == true)
      == [true, false, false, true, false, false, false]

    // Recording the ride's first charge again is known to put its B on.
    keeper.send(Server.cancellations.cancel(ids[6]))
    for first in [0, 4] {
      spot_id = receipts[first].spot_id
      _ = keeper.send(recording(spot_id, 240, march(11, 12), redo: ids[first]))
      _ = keeper.send(recording(spot_id, 200, march(15, 12), redo: ids[first + 1]))
    }
  })
}

// ## Forms that are left open

const model_field = "Make and model of the new one"

test "a form whose piece has been replaced on another device records nothing, however often it's pressed"
    with test_tabs {
  play(() => {
    room = unbilled_room()
    move_clock(10 * 24h)
    _ = log_session(room.cy, march(12, 18), 60)
    tab = room.keeper.open_tab("/kit/{room.crash}")
    tab.click("Record replacement")
    tab.type("Price paid (USD)", "100.00")
    tab.type(model_field, "B")
    charge = replace_piece(room.crash, 100, march(10, 12))
    for _ in 0..3 {
      wait(2s)
      tab.click("Record and charge")
      expect room.ann.send(Server.charges.list(none)).size == 1
      expect tab.has_text(css("form"), "has already been replaced")
    }

    expect billed(room.ann, charge) == "ann 180 60.00, bo 60 20.00, cy 60 20.00"
    tab.reload()
    expect tab.has_text(css("main"), "has already been replaced") and tab.count(css("form")) == 0

    tab.click("Kit")
    tab.click("Crash")
    tab.click("Record replacement")
    expect tab.value(model_field) == ""
    tab.type("Price paid (USD)", "80")
    tab.type("When the new one went on", "2027-03-20T12:00")
    tab.click("Record and charge")
    expect rows_of(tab, "Shares") == ["cy | 1h | 100.0% | $80.00"]
  })
}

test "a form that's gone back to is still for its own piece, and has its entries once that's back"
    with test_tabs {
  play(() => {
    room = unbilled_room()
    tab = room.keeper.open_tab("/kit/{room.crash}/replace")
    tab.type(model_field, "B")
    tab.click("Sessions")
    charge = replace_piece(room.crash, 100, march(10, 12))
    tab.back()
    wait(2s)
    tab.click("Record and charge")
    expect tab.has_text(css("form"), "has already been replaced")
    expect room.ann.send(Server.charges.list(none)).size == 1
    tab.reload()
    wait(2m)
    room.keeper.send(Server.cancellations.cancel(charge))
    wait(2s)
    expect tab.value(model_field) == "B"
  })
}

table PieceForm | field: Str                      | button: Str {
  replacement   | "Make and model of the new one" | "Record and charge"
  report        | "What happened"                 | "Report it"
  details       | "Make and model"                | "Save"
}

type Swap = buy | cancel_latest | redo

// Has another device take these steps, and returns whether the piece that `charge_id` put on is
// then on the kit. Pieces that take each other's place have the same date, price and model.
fn is_on_kit_after(room: UnbilledRoom, charge_id: Str, swaps: [Swap]) -> Bool {
  // Each charge, and whether it puts that piece on.
  var standing: List<(Text, Bool)> = [(charge_id, true)], canceled = List<(Text, Bool)>()
  for swap in swaps {
    date = march(10 + standing.size, 12)
    match swap {
      :buy => {
        standing.push((replace_piece(room.crash, 240, date), false))
        canceled.clear()
      }
      :cancel_latest => {
        latest = standing.pop() else continue
        room.keeper.send(Server.cancellations.cancel(latest.0))
        canceled.push(latest)
      }
      :redo => {
        (id, is_it) = canceled.pop() else continue
        standing.push((room.keeper.send(recording(room.crash, 240, date, redo: id)), is_it))
      }
    }

    wait(2s)
  }

  standing.last()?.1 == true
}

// Whether what was typed in a piece's form is saved, if it's pressed three times after these steps.
// It has to be just when its own piece is on the kit, unless the form was taken away meanwhile.
fn check_form(kind: PieceForm, swaps: [Swap], is_reloaded: Bool) {
  play(() => {
    room = unbilled_room()
    charge_id = replace_piece(room.crash, 240, march(10, 12))
    tab = room.keeper.open_tab(match kind {
      :replacement => "/kit/{room.crash}/replace"
      :report => "/kit/{room.crash}"
      :details => "/kit/{room.crash}/edit"
    })

    if kind is :report { tab.click("Report a break") }
    tab.type(kind.field, "Typed")
    is_on_kit = is_on_kit_after(room, charge_id, swaps)
    charge_count = room.ann.send(Server.charges.list(none)).size
    if is_reloaded { tab.reload() }
    for _ in 0..3 {
      if tab.is_visible(kind.button) { tab.click(kind.button) }
      wait(2s)
    }

    crash = room.ann.send(Server.kit.piece(room.crash))
    is_saved = crash.details.model == "Typed" or crash.broken?.damage == "Typed"
    if not is_on_kit {
      expect not is_saved and room.ann.send(Server.charges.list(none)).size == charge_count
    } else if not is_reloaded and kind is not :details {
      expect is_saved
    }
  })
}

test "a form acts only on the piece that it opened for" (
  kind: PieceForm,
  swaps: [Swap; 3],
  is_reloaded: Bool,
) with test_tabs {
  set_time_limit(5m)
  check_form(kind, swaps, is_reloaded)
}

test "a form tells its piece from one just like it, and knows it when it's back" with test_tabs {
  set_time_limit(5m)
  kind = PieceForm.all[each(0..3)]
  check_form(kind, [:cancel_latest, each(Swap.buy, Swap.redo)], false)
}

test "the server charges only for the form's own piece, whatever else the page has caught up with" {
  play(() => {
    room = unbilled_room()
    first = replace_piece(room.crash, 240, march(10, 12))
    opened = room.keeper.send(Server.kit.piece(room.crash))
    stakes = room.keeper.send(Server.replacements.preview(room.crash, march(15, 12), 80))
    entered = Replacement {
      price: 80,
      replaced: march(15, 12),
      buyer_id: id_of(room.ann),
      model: "",
    }

    stale = Server.replacements.record(
      room.crash,
      opened.piece_id,
      Seen.of(opened.details),
      Seen.of(stakes),
      none,
      entered,
    )
    room.keeper.send(Server.cancellations.cancel(first))
    _ = replace_piece(room.crash, 240, march(10, 12))
    expect room.keeper.send(Server.kit.piece(room.crash)).details == opened.details
    expect room.keeper.send(stale) fails e and e.message.contains("when a charge was canceled")
  })
}
