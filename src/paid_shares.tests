import tasks
import test_tabs { css }
import server/scenarios { move_clock }
import ./cancellations
import ./charges
import ./earlier { play_billed_room, play_owing_room }
import ./helpers { balances_of, february, id_of, plan_of, rows_of }
import ./main { play }
import ./rooms { billed_room }

with scenarios

test "only the person who is owed, or a keeper, can mark a share as unpaid" {
  play_owing_room(room => {
    unmarking = Server.paid_shares.mark_unpaid(room.snare_charge, id_of(room.bo))
    expect room.bo.send(unmarking) fails e and e.message.contains("your own")
    expect room.cy.send(unmarking) fails e and e.kind is :forbidden
    expect balances_of(room.bo) == "Keeper -6.66, ann 46.66, bo -40.00"
    [room.ann, room.keeper][each(0, 1)].send(unmarking)
    expect balances_of(room.bo) == "Keeper -6.66, ann 53.33, bo -46.67"
  })
}

test "a keeper can't mark their own share as unpaid" {
  play_owing_room(room => {
    unmarking = Server.paid_shares.mark_unpaid(room.crash_charge, id_of(room.keeper))
    expect room.keeper.send(unmarking) fails e and e.message.contains("your own")
  })
}

test "someone who owes nothing has no share to mark as unpaid" {
  play_owing_room(room => {
    for debtor in [id_of(room.ann), "nobody"] {
      expect room.keeper.send(Server.paid_shares.mark_unpaid(room.crash_charge, debtor)) fails e
        and e.message.contains("owe nothing")
    }
  })
}

test "when a share is marked as unpaid as its charge is canceled, it's unmarked first" {
  play_billed_room(room => {
    unmarking =
      room.keeper.new_call(Server.paid_shares.mark_unpaid(room.crash_charge, id_of(room.bo)))
    canceling = room.keeper.new_call(Server.cancellations.cancel(room.crash_charge))
    statuses =
      simulate(only: [], () => tasks.map([unmarking, canceling], call => call.send().status()))
    expect statuses == [200, 400] or statuses == [200, 200]
    expect room.bo.send(Server.paid_shares.for_charge(room.crash_charge)).is_empty()
  })
}

test "when two people unmark a share at once, the record has one line for that" {
  play_owing_room(room => {
    move_clock(-28 * 24h)
    unmarking = Server.paid_shares.mark_unpaid(room.snare_charge, id_of(room.bo))
    requests = [room.ann.new_call(unmarking), room.keeper.new_call(unmarking)]
    expect simulate(only: [], () => tasks.map(requests, call => call.send().status())) == [200, 200]
    expect room.bo.send(Server.charges.receipt(room.snare_charge)).share_markings
        .map(line => line.is_paid)
      == [true, true, false, false, true, false]
  })
}

test "a marking that was saved with no id is the first line of its share's record" {
  (first, second, third) = (february(1, 9), february(2, 9), february(3, 9))
  var db = State {}
  db.paid_shares.insert(("c", "ann"), PaidShare { marked_by: "kim", marked: second })
  db.unmarkings.insert(("c", "bo", "1"), ShareUnmarking {
    paid: PaidShare { marked_by: "kim", marked: first },
    unmarked_by: "kim",
    unmarked: third,
  })

  expect markings(db, "c").map(line => (copy line.debtor.id, line.is_paid, line.marked))
    == [("bo", true, first), ("ann", true, second), ("bo", false, third)]
}

// ## Through the page

test "a receipt points to the balances, and doesn't offer to mark a share as paid" with test_tabs {
  play(() => {
    room = billed_room()
    tab = room.keeper.open_tab("/charges/{room.crash_charge}")
    expect tab.texts(css("main button")).filter(text => text.contains("paid")).is_empty()
    expect not tab.screen().contains("owes")
    tab.click("the balances")
    expect tab.address() == "/charges"
  })
}

test "a share that was marked as paid counts in neither balance, until it's marked as unpaid"
    with test_tabs {
  play_billed_room(room => {
    expect balances_of(room.bo) == "Keeper 192.00, ann -192.00, bo 74.00, cy -74.00"
    expect plan_of(room.bo) == "ann to Keeper 192.00, cy to bo 74.00"
    expect room.keeper.send(Server.cancellations.cancel(room.crash_charge)) fails e
      and e.message.contains("has been paid")
    expect room.bo.open_tab("/charges/{room.crash_charge}").texts(css(".debts li"))
      == ["You paid Keeper Marked by Keeper on Mar 20, 2027 $48.00"]

    tab = room.keeper.open_tab("/charges/{room.crash_charge}")
    tab.click("Mark unpaid: bo paid you")
    tab.click("Mark it unpaid")
    expect balances_of(room.bo) == "Keeper 240.00, ann -192.00, bo 26.00, cy -74.00"
    expect tab.count(css(".debts")) == 0
    lines: List<Text> = [
      "Mar 20, 2027, 9:00 AM | bo | Paid | Keeper",
      "Mar 28, 2027, 9:00 AM | bo | Unpaid | Keeper",
    ]
    expect rows_of(tab, "Record of payments") == lines
    room.keeper.send(Server.cancellations.cancel(room.crash_charge))
    expect rows_of(room.bo.open_tab("/charges/{room.crash_charge}"), "Record of payments") == lines
  })
}
