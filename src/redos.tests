import calls { Seen }
import test_tabs { becomes_true }
import server/scenarios { TestClient, kill, move_clock, start }
import ./account { joined }
import ./cancellations
import ./charges
import ./earlier { play_canceled_room }
import ./helpers {
  balances_of, february, id_of, log_session, march, recording, replace_piece, reporting, rows_of,
}
import ./kit
import ./main { play }
import ./replacements
import ./rooms { UnbilledRoom, billed_room, february_room, unbilled_room }
import ./rows { Cancellation, Piece }
import ./upkeep

with scenarios

test "a charge that has been recorded again can't be recorded a third time" with test_tabs {
  play(() => {
    room = february_room()
    mistake = replace_piece(room.crash, 300, february(25, 12))
    room.keeper.send(Server.cancellations.cancel(mistake))
    left_open = room.keeper.open_tab("/kit/{room.crash}/replace?redo={mistake}")
    _ = replace_piece(room.crash, 300, february(15, 12))

    expect not room.keeper.open_tab("/charges/{mistake}").is_visible("Record it again")
    expect becomes_true(10s, () => not left_open.is_visible("Record and charge"))
  })
}

test "recording a charge again keeps the make and model of the new piece" with test_tabs {
  play(() => {
    room = february_room()
    tab = room.keeper.open_tab("/kit/{room.crash}/replace")
    tab.type("Make and model of the new one", "Paiste 2002")
    tab.click("Record and charge")
    tab.click("Cancel this charge")
    tab.click("Cancel the charge")
    tab.click("Record it again")
    tab.click("Record and charge")
    expect room.ann.send(Server.kit.piece(room.crash)).details.model == "Paiste 2002"
  })
}

test "another keeper can redo a charge whose buyer doesn't play" with test_tabs {
  play(() => {
    (room, kim) = (february_room(), joined("kim", :keeper))
    charge = replace_piece(room.crash, 240)
    kim.send(Server.cancellations.cancel(charge))
    tab = kim.open_tab("/charges/{charge}")
    tab.click("Record it again")
    tab.click("Record and charge")
    expect tab.is_visible("was bought by Keeper")
  })
}

// ## Which piece a canceled charge was for

// Returns the charges for the first crash and for model B, which have both been canceled. B was
// replaced by C, which Cy reported. It's March 30.
fn cancel_two_charges(room: UnbilledRoom) -> (Text, Text) {
  move_clock(10 * 24h)
  _ = log_session(room.cy, march(12, 18), 60)
  first = room.keeper.send(recording(room.crash, 240, march(10, 12), model: "B"))
  second = room.keeper.send(recording(room.crash, 200, march(20, 12), id_of(room.bo), model: "C"))
  room.cy.send(reporting(room.crash, "C is cracked"))
  for id in [second, first] { room.keeper.send(Server.cancellations.cancel(id)) }
  (first, second)
}

fn offers_redo(keeper: TestClient, charge_id: Str) -> Bool {
  tab = keeper.open_tab("/charges/{charge_id}")
  is_offered = tab.is_visible("Record it again")
  tab.close()
  is_offered
}

test "a canceled charge can't be recorded again for a piece that has taken its piece's place"
    with test_tabs {
  play(() => {
    room = unbilled_room()
    (first, second) = cancel_two_charges(room)
    _ = room.keeper.send(recording(room.crash, 240, march(each(25, 5, 10), 12), model: "X"))
    _ = log_session(room.cy, march(27, 18), 60)
    for id in [first, second] {
      expect not offers_redo(room.keeper, id)
      expect room.keeper.send(Server.replacements.suggestion(room.crash, id)) fails e
        and e.message.contains("can't be recorded again")
      expect room.keeper.send(recording(room.crash, 200, march(29, 12), redo: id)) fails e
        and e.message.contains("can't be recorded again")
    }

    crash = room.ann.send(Server.kit.piece(room.crash))
    expect crash.details.model == "X" and crash.broken is none
  })
}

test "recording a charge again puts the same piece on, even with another date and model"
    with test_tabs {
  play(() => {
    room = unbilled_room()
    (first, second) = cancel_two_charges(room)
    expect not offers_redo(room.keeper, second)
    tab = room.keeper.open_tab("/charges/{first}")
    tab.click("Record it again")
    tab.type("When the new one went on", "2027-03-11T12:00")
    tab.type("Make and model of the new one", "B2")
    tab.click("Record and charge")
    expect rows_of(tab, "Shares")
      == ["ann | 3h | 60.0% | $144.00", "bo | 1h | 20.0% | $48.00", "cy | 1h | 20.0% | $48.00"]
    expect offers_redo(room.keeper, second) and not offers_redo(room.keeper, first)

    kill()
    start([])
    tab.visit("/charges/{second}")
    tab.click("Record it again")
    tab.click("Record and charge")
    expect rows_of(tab, "Shares") == ["cy | 1h | 100.0% | $200.00"]
    expect balances_of(room.ann) == "Keeper 240.00, ann -144.00, bo 152.00, cy -248.00"
    crash = room.ann.send(Server.kit.piece(room.crash))
    expect crash.details.model == "C" and crash.broken?.damage == "C is cracked"
  })
}

test "a canceled charge can't be recorded again once its piece has been taken off the kit"
    with test_tabs {
  play(() => {
    room = billed_room()
    room.keeper.send(Server.cancellations.cancel(room.crash_charge))
    expect offers_redo(room.keeper, room.crash_charge)
    again = recording(room.crash, 240, march(10, 12), redo: room.crash_charge)

    crash = room.keeper.send(Server.kit.piece(room.crash)).details
    room.keeper.send(Server.upkeep.retire(room.crash, Seen.of(crash)))
    expect not offers_redo(room.keeper, room.crash_charge)
    expect room.keeper.send(Server.replacements.suggestion(room.crash, room.crash_charge)) fails e
      and e.message == "That piece has been taken off the kit."
    expect room.keeper.send(again) fails e and e.message == "That piece has been taken off the kit."
    expect balances_of(room.ann) == "Keeper 0.00, ann -48.00, bo 74.00, cy -26.00"
  })
}

test "two canceled charges for one piece each fill in their own form, until one is recorded again"
    with test_tabs {
  play(() => {
    room = unbilled_room()
    first = replace_piece(room.crash, 240, march(10, 12))
    room.keeper.send(Server.cancellations.cancel(first))
    second =
      room.keeper.send(recording(room.crash, 200, march(11, 12), id_of(room.bo), redo: first))
    room.keeper.send(Server.cancellations.cancel(second))

    tab = room.keeper.open_tab("/")
    labels: [Str] = ["Price paid (USD)", "When the new one went on", "Bought by"]
    filled_in: List<List<Text>> = [
      ["240.00", "2027-03-10T12:00", id_of(room.keeper)],
      ["200.00", "2027-03-11T12:00", id_of(room.bo)],
    ]
    for i, id in [first, second] {
      tab.visit("/charges/{id}")
      tab.click("Record it again")
      expect labels.map(label => tab.value(label)) == filled_in[i]
    }

    tab.click("Record and charge")
    expect balances_of(room.ann) == "Keeper 0.00, ann -120.00, bo 160.00, cy -40.00"
    expect not offers_redo(room.keeper, first) and not offers_redo(room.keeper, second)
  })
}

test "an earlier release's charge can be recorded again just if its piece is known to be on the kit" {
  play_canceled_room((keeper, ids) => {
    receipts = ids.map(id => keeper.send(Server.charges.receipt(id)))
    expect receipts.map(it => it.canceled?.may_redo == true)
      == [true, false, false, true, false, false, false]

    // Recording the ride's first charge again is known to put its B on.
    keeper.send(Server.cancellations.cancel(ids[6]))
    for first in [0, 4] {
      spot_id = receipts[first].spot_id
      _ = keeper.send(recording(spot_id, 240, march(11, 12), redo: ids[first]))
      _ = keeper.send(recording(spot_id, 200, march(15, 12), redo: ids[first + 1]))
    }
  })
}

// The dates are all the same here, so that they can't help.
test "the piece that was put back is found past the canceled charges between, numbered or not" {
  var db = State {}
  history: List<(Text, Text, Cancellation?)> = [
    ("1", "crash", each(none, canceled(1))),
    ("2", "crash", canceled(each(none, 2))),
    ("3", "crash", canceled(each(none, 3))),
    ("4", "ride", none),
    ("5", "crash", canceled(2)),
  ]
  for (id, spot_id, cancellation) in history {
    db.charges.insert(id, Charge {
      spot_id,
      name: "Cymbal",
      piece: Piece { model: "", price: 9, installed: 0 },
      replaced: 1,
      price: 9,
      buyer_id: "kim",
      recorded_by: "kim",
      uses: [],
      shares: [],
      canceled: cancellation,
    })
  }

  expect put_back_by(db, "5", access.charge(db, "5")) == "1"
  expect put_back_by(db, "4", access.charge(db, "4")) is none
}

fn canceled(piece_number: Int?) -> Cancellation? {
  Cancellation { canceled_by: "kim", at: Moment.epoch(), piece_number }
}
