import tasks
import test_tabs { css }
import server/scenarios { TestClient, move_clock, stored_rows }
import ./account { joined, signed_in }
import ./charges
import ./corrections
import ./helpers {
  Room, add_piece, balances_of, february, id_of, log_session, march, march_room, played_room,
  replace_piece, rows_of, stats,
}
import ./main { play }

with scenarios

// Ann buys both pieces, so Bo owes her 60.00 and 10.00. Returns the crash's charge.
fn ann_buys_both(room: Room) -> Text {
  crash_charge = replace_piece(room.crash, 240, buyer_id: id_of(room.ann))
  _ = replace_piece(room.snare, 20, buyer_id: id_of(room.ann))
  crash_charge
}

test "only the person who is owed, or a keeper, can mark a share as paid" {
  play(() => {
    room = played_room()
    (charge, bo) = (ann_buys_both(room), id_of(room.bo))
    expect balances_of(room.bo) == "ann 70.00, bo -70.00"
    expect room.bo.send(Server.paid_shares.set_paid(bo, [charge], true)) fails e
      and e.message.contains("your own")
    expect joined("cy").send(Server.paid_shares.set_paid(bo, [charge], true)) fails e
      and e.kind is :forbidden

    room.ann.send(Server.paid_shares.set_paid(bo, [charge], true))
    room.keeper.send(Server.paid_shares.set_paid(bo, [charge], true))
    expect balances_of(room.bo) == "ann 10.00, bo -10.00"
    room.keeper.send(Server.paid_shares.set_paid(bo, [charge], false))
    expect balances_of(room.bo) == "ann 70.00, bo -70.00"
  })
}

test "a keeper can't mark their own debt as paid" {
  play(() => {
    room = played_room()
    _ = log_session(room.keeper, february(25, 18), 60)
    paying = Server.paid_shares.set_paid(id_of(room.keeper), [ann_buys_both(room)], true)
    expect room.keeper.send(paying) fails e and e.message.contains("your own")
  })
}

test "someone who owes nothing can't be marked as having paid" {
  play(() => {
    room = played_room()
    charge = ann_buys_both(room)
    for debtor in [id_of(room.ann), "nobody"] {
      expect room.keeper.send(Server.paid_shares.set_paid(debtor, [charge], true)) fails e
        and e.message.contains("owe nothing")
    }
  })
}

test "when a share is marked as paid as its charge is canceled, just one of them succeeds" {
  play(() => {
    (ann, keeper) = (joined("ann"), signed_in("admin"))
    _ = log_session(ann, february(2, 18), 60)
    charge = replace_piece(add_piece("Crash", 240), 240)
    marking = keeper.new_call(Server.paid_shares.set_paid(id_of(ann), [charge], true))
    canceling = keeper.new_call(Server.corrections.cancel(charge))
    statuses =
      simulate(only: [], () => tasks.map([marking, canceling], call => call.send().status()))
    expect statuses == [200, 400] or statuses == [403, 200]
    expect stored_rows("payments").size == if statuses[0] == 200 { 1 } else { 0 }
  })
}

test "when two people unmark a share at once, the record has one line for that" {
  play(() => {
    room = played_room()
    (charge, bo) = (ann_buys_both(room), id_of(room.bo))
    room.ann.send(Server.paid_shares.set_paid(bo, [charge], true))
    move_clock(-1h)
    unmarking = Server.paid_shares.set_paid(bo, [charge, charge], false)
    requests = [room.ann.new_call(unmarking), room.keeper.new_call(unmarking)]
    expect simulate(only: [], () => tasks.map(requests, call => call.send().status())) == [200, 200]
    expect room.bo.send(Server.charges.receipt(charge)).markings.map(line => line.is_paid)
      == [true, false]
  })
}

test "a payment that an earlier release saved is the first line of its share's record" {
  (first, second, third) = (february(1, 9), february(2, 9), february(3, 9))
  var db = State {}
  db.paid_shares.insert(("c", "ann"), PaidShare { marked_by: "kim", marked: second })
  db.unmarkings.insert(("c", "bo", "1"), Unmarking {
    paid: PaidShare { marked_by: "kim", marked: first },
    unmarked_by: "kim",
    unmarked: third,
  })

  expect markings(db, "c").map(line => (copy line.debtor.id, line.is_paid, line.marked))
    == [("bo", true, first), ("ann", true, second), ("bo", false, third)]
}

// ## Through the page

test "a debtor can show that their share was once marked as paid" with test_tabs {
  play(() => {
    room = march_room()
    charge = replace_piece(room.crash, 240, march(10, 12))
    for is_paid in [true, true, false, false] {
      room.keeper.send(Server.paid_shares.set_paid(id_of(room.ann), [charge], is_paid))
      move_clock(1h)
    }

    expect stats(room.ann.open_tab("/charges"))[0] == "$180.00"
    lines: List<Text> = [
      "Mar 20, 2027, 9:00 AM | ann | Paid | Keeper",
      "Mar 20, 2027, 11:00 AM | ann | Unpaid | Keeper",
    ]
    expect rows_of(room.ann.open_tab("/charges/{charge}"), "Record of payments") == lines
    room.keeper.send(Server.corrections.cancel(charge))
    expect rows_of(room.ann.open_tab("/charges/{charge}"), "Record of payments") == lines
  })
}
