import calls { Edit, Seen }
import tasks
import test_tabs { becomes_true, css, wait }
import server/scenarios { TestClient, anonymous, move_clock }
import ./account { joined, signed_in }
import ./helpers {
  add_piece, agreeing, balances_of, february, id_of, log_session, march, paying, record_of,
  replace_piece, rows_of, stats,
}
import ./main { play }
import ./rooms { billed_room }
import ./sessions { Entry }
import ./upkeep

with scenarios

test "a payment waits if its payer records it, even a keeper, and is otherwise confirmed at once" {
  play(() => {
    room = billed_room()
    _ = room.bo.send(paying(room.cy, room.bo, 0.01))
    _ = room.keeper.send(paying(room.cy, room.bo, 100_000))
    move_clock(-1h)
    _ = room.cy.send(paying(room.cy, room.bo, 26))
    _ = room.keeper.send(paying(room.keeper, room.bo, 10))
    expect record_of(room.ann) == [
      "Keeper to bo 10.00: recorded Keeper",
      "cy to bo 26.00: recorded cy",
      "cy to bo 100000.00: recorded Keeper, confirmed Keeper",
      "cy to bo 0.01: recorded bo, confirmed bo",
    ]
  })
}

test "while a payment waits, nobody can record another from that payer to that payee" {
  play(() => {
    room = billed_room()
    _ = room.cy.send(paying(room.cy, room.bo, 26))
    for recorder in [copy room.cy, copy room.bo, copy room.keeper] {
      expect recorder.send(paying(room.cy, room.bo, 5)) fails e
        and e.message.contains("already waiting")
    }

    _ = room.bo.send(paying(room.bo, room.cy, 5))
    _ = room.cy.send(paying(room.cy, room.ann, 5))
    _ = room.ann.send(paying(room.ann, room.bo, 5))
    expect record_of(room.ann).size == 4
  })
}

test "when a payer records a payment from two devices at once, just one is saved" {
  play(() => {
    room = billed_room()
    recording = paying(room.cy, room.bo, 26)
    requests = [room.cy.new_call(recording), signed_in("cy").new_call(recording)]
    statuses = simulate(only: [], () => tasks.map(requests, call => call.send().status()))
    expect statuses.sorted() == [200, 400] and record_of(room.ann).size == 1
  })
}

test "when a line's form is sent by its payer, its payee and a keeper at once, just one is saved" {
  play(() => {
    room = billed_room()
    (payer_id, payee_id) = (id_of(room.cy), id_of(room.bo))
    line = LineStamp { payer_id, payee_id, payment_count: 0 }
    recording = Server.payments.record(NewPayment { payer_id, payee_id, amount: 26 }, line: line)
    requests = [room.cy, room.bo, room.keeper].map(sender => sender.new_call(recording))
    statuses = simulate(only: [], () => tasks.map(requests, call => call.send().status()))
    expect statuses.sorted() == [200, 400, 400] and record_of(room.ann).size == 1
  })
}

// The page's types can't hold an amount that's out of range.
fn post_amount(payer: TestClient, payee: TestClient, amount: Str) -> Int {
  people = "\"payer_id\":\"{id_of(payer)}\",\"payee_id\":\"{id_of(payee)}\""
  payer.post("/_calls/payments/record", "\{\"entered\":\{{people},\"amount\":{amount}}}").status()
}

test "a payment that's refused leaves no record" {
  play(() => {
    (room, di) = (billed_room(), joined("di"))
    for amount in ["0.00", "-5.00", "100000.01"] {
      expect post_amount(room.ann, room.bo, amount) == 400
    }

    expect room.ann.send(paying(room.ann, room.ann, 5)) fails e and e.message.contains("other than")
    expect room.ann.send(paying(room.ann, di, 5)) fails e and e.message.contains("has logged")
    expect room.ann.send(paying(di, room.ann, 5)) fails e and e.message.contains("has logged")
    expect room.ann.send(paying(room.cy, room.bo, 5)) fails e and e.kind is :forbidden
    expect record_of(room.ann).is_empty()
    expect post_amount(room.ann, room.bo, "5.00") == 200
    expect anonymous().send(Server.payments.list(Query {})) fails e and e.kind is :signed_out
  })
}

test "a payment that's still waiting fixes the currency" {
  play(() => {
    (keeper, ann, bo) = (signed_in("admin"), joined("ann"), joined("bo"))
    _ = (log_session(ann, february(2, 18), 60), log_session(bo, february(3, 18), 60))
    expect keeper.send(paying(keeper, bo, 5)) fails e and e.message.contains("has logged")
    _ = keeper.send(Server.upkeep.set_currency(Edit.of(:usd, :eur)))

    _ = ann.send(paying(ann, bo, 5))
    expect keeper.send(Server.upkeep.set_currency(Edit.of(:eur, :gbp))) fails e
      and e.message.contains("a charge or a payment")
  })
}

test "someone who has been in a payment can be in another, though their session is gone" {
  play(() => {
    (room, di, eve) = (billed_room(), joined("di"), joined("eve"))
    entry = Entry { finished: february(2, 18), minutes: 60 }
    (dis, eves) = (di.send(Server.sessions.log(entry)).id, eve.send(Server.sessions.log(entry)).id)
    di.send(Server.payments.take_step(di.send(paying(di, room.bo, 5)), :withdrawn))
    di.send(Server.sessions.delete(dis, Seen.of(entry)))
    eve.send(Server.sessions.delete(eves, Seen.of(entry)))
    _ = di.send(paying(di, room.bo, 5))
    expect eve.send(paying(eve, room.bo, 5)) fails e and e.message.contains("has logged")
  })
}

test "each person is offered just the steps that would be taken, and a repeat adds none" {
  play(() => {
    room = billed_room()
    id = room.cy.send(paying(room.cy, room.bo, 26))
    if each(false, true) { room.bo.send(Server.payments.take_step(id, :confirmed)) }
    user = copy [room.cy, room.bo, room.keeper, room.ann][each(0..4)]
    kind = StepKind.all[each(0..4)]
    before = user.send(Server.payments.list(Query {})).rows[0]
    for _ in 0..2 {
      user.send(Server.payments.take_step(id, kind)) catch e {
        expect e.kind is :invalid | :forbidden
      }
    }

    after = user.send(Server.payments.list(Query {})).rows[0]
    expect after.steps.size - before.steps.size == before.offered.count(it => it == kind)
    expect user.send(Server.payments.waiting()).size == if after.steps.is_empty() { 1 } else { 0 }
  })
}

test "when a payment is confirmed, declined and withdrawn at once, just one of them succeeds" {
  play(() => {
    room = billed_room()
    id = room.cy.send(paying(room.cy, room.bo, 26))
    requests = [
      room.bo.new_call(Server.payments.take_step(id, :confirmed)),
      room.keeper.new_call(Server.payments.take_step(id, :declined)),
      room.cy.new_call(Server.payments.take_step(id, :withdrawn)),
    ]
    statuses = simulate(only: [], () => tasks.map(requests, call => call.send().status()))
    expect statuses.sorted() == [200, 400, 400]
    steps = room.ann.send(Server.payments.list(Query {})).rows[0].steps
    expect steps.size == 1 and statuses[Int(steps[0].kind)] == 200
  })
}

// ## Through the page

test "a payer records part of a line, and the payee confirms it from the kit's screen"
    with test_tabs {
  play(() => {
    room = billed_room()
    tab = room.ann.open_tab("/charges")
    expect tab.count(css(".plan button")) == 1
    tab.click("Record: You pay Keeper")
    expect tab.value("Amount (USD)") == "192.00"
    tab.type("Amount (USD)", "0")
    tab.click("Record it")
    expect tab.texts(css(".field-error")) == ["Enter an amount from 0.01 to 100,000."]
    tab.type("Amount (USD)", "100")
    tab.click("Record it")
    expect tab.texts(css(".waiting li")) == ["ann to Keeper Doesn't count yet Withdraw $100.00"]
    expect tab.texts(css(".plan strong")) == ["$192.00", "$48.00", "$26.00"]
    expect tab.count(css(".plan button")) == 0 and stats(tab) == ["$192.00"]

    for other in [copy room.ann, copy room.bo] {
      expect other.open_tab("/").count(css(".awaited")) == 0
    }

    kit = room.keeper.open_tab("/")
    expect kit.has_text(css(".awaited"), "ann has recorded a payment of $100.00 to you")
    kit.click("Confirm $100.00 from ann to Keeper")
    expect kit.count(css(".awaited")) == 0 and stats(kit)[1] == "$140.00"
    expect becomes_true(10s, () => stats(tab) == ["$92.00"])
    expect tab.count(css(".waiting")) == 0 and not tab.is_visible("Withdraw")
  })
}

test "everyone sees each payment's steps, newest payment first" with test_tabs {
  play(() => {
    room = billed_room()
    cys = room.cy.open_tab("/charges")
    cys.click("Record: You pay Keeper")
    cys.type("Amount (USD)", "7")
    cys.click("Cancel")
    for is_withdrawn in [true, false] {
      cys.click("Record: You pay bo")
      cys.click("Record it")
      move_clock(1h)
      if not is_withdrawn { break }
      cys.click(css(".waiting button", text: "Withdraw"))
      cys.click("Withdraw it")
    }

    bos = room.bo.open_tab("/charges")
    bos.click(css(".waiting button", text: "Decline"))
    bos.click("Decline it")
    bos.click("Record a payment")
    bos.type("Paid by", id_of(room.cy))
    bos.type("Paid to", id_of(room.bo))
    bos.type("Amount (USD)", "30")
    bos.click("Record it")
    expect bos.is_visible("You owe") and stats(bos) == ["$4.00"]
    move_clock(1h)
    bos.click("Reverse $30.00 from cy to bo")
    bos.click("Reverse it")

    day = "Mar 20, 2027"
    expect rows_of(room.ann.open_tab("/charges"), "Payments") == [
      "cy to bo Reversed | Recorded by bo, {day}, 11:00 AM Confirmed by bo, {day}, 11:00 AM Reversed by bo, {day}, 12:00 PM | $30.00",
      "cy to bo Declined | Recorded by cy, {day}, 10:00 AM Declined by bo, {day}, 11:00 AM | $26.00",
      "cy to bo Withdrawn | Recorded by cy, {day}, 9:00 AM Withdrawn by cy, {day}, 10:00 AM | $26.00",
    ]
  })
}

test "older payments are on later pages" with test_tabs {
  play(() => {
    room = billed_room()
    _ = room.bo.send(paying(room.cy, room.bo, 1))
    for _ in 0..10 { _ = room.bo.send(paying(room.cy, room.bo, 2)) }
    tab = room.ann.open_tab("/charges")
    expect tab.texts(css("[aria-label=Payments] strong")) == List.filled(10, Text("$2.00"))
    tab.click("Next page")
    expect tab.texts(css("[aria-label=Payments] strong")) == ["$1.00"]
  })
}

test "a line that's too large for one payment offers the largest" with test_tabs {
  play(() => {
    room = billed_room()
    for name in ["Gong", "Timpani"] {
      _ = replace_piece(add_piece(name, 100_000, march(1, 12)), 100_000, march(10, 12))
    }

    tab = room.keeper.open_tab("/charges")
    for left in ["$120,192.00", "$20,192.00"] {
      expect tab.texts(css(".plan strong"))[0] == left
      tab.click("Record: ann pays you")
      tab.click("Record it")
    }

    expect tab.texts(css(".plan .drummer")) == ["bo pays you", "cy pays you"]
  })
}

test "a line's form records nothing once the whole plan has been recorded, but a new form does"
    with test_tabs {
  play(() => {
    room = billed_room()
    tab = room.keeper.open_tab("/charges")
    tab.click("Record: ann pays you")
    _ = room.keeper.send(agreeing(room.keeper))
    for _ in 0..2 {
      wait(2s)
      tab.click("Record it")
      expect balances_of(room.ann) == "Keeper 0.00, ann 0.00, bo 0.00, cy 0.00"
      expect tab.has_text(
        css("dialog"),
        "A payment from ann to Keeper has been recorded since this form opened",
      )
    }

    expect record_of(room.ann).size == 3
    tab.click("Cancel")
    tab.click("Record a payment")
    tab.type("Paid by", id_of(room.ann))
    tab.type("Paid to", id_of(room.keeper))
    tab.type("Amount (USD)", "192.00")
    tab.click("Record it")
    expect balances_of(room.ann) == "Keeper -192.00, ann 192.00, bo 0.00, cy 0.00"
  })
}

test "a payment for one line stops the other forms for that line, and no others" with test_tabs {
  play(() => {
    room = billed_room()
    (bos, keepers) = (room.bo.open_tab("/charges"), room.keeper.open_tab("/charges"))
    other = signed_in("admin").open_tab("/charges")
    bos.click("Record: cy pays you")
    keepers.click("Record: cy pays bo")
    other.click("Record: ann pays you")
    bos.click("Record it")
    wait(2s)
    keepers.click("Record it")
    other.type("Amount (USD)", "100.00")
    other.click("Record it")
    expect balances_of(room.ann) == "Keeper 140.00, ann -92.00, bo 0.00, cy -48.00"
    expect keepers.has_text(css("dialog"), "A payment from cy to bo has been recorded")
  })
}

test "a line's form is stopped by a payment that was withdrawn, and not by one the other way"
    with test_tabs {
  play(() => {
    room = billed_room()
    (bos, keepers) = (room.bo.open_tab("/charges"), room.keeper.open_tab("/charges"))
    bos.click("Record: cy pays you")
    keepers.click("Record: ann pays you")
    room.cy.send(Server.payments.take_step(room.cy.send(paying(room.cy, room.bo, 26)), :withdrawn))
    _ = room.ann.send(paying(room.keeper, room.ann, 8))
    wait(2s)

    bos.click("Record it")
    expect bos.has_text(css("dialog"), "A payment from cy to bo has been recorded since")
    keepers.click("Record it")
    expect balances_of(room.ann) == "Keeper 56.00, ann -8.00, bo 26.00, cy -74.00"
    expect record_of(room.ann).size == 3
  })
}

test "a payment's form closes at Back or a reload, and opens again with none of what was entered"
    with test_tabs {
  play(() => {
    room = billed_room()
    tab = room.keeper.open_tab("/sessions")
    tab.click("Charges")
    tab.click("Record: ann pays you")
    tab.type("Paid to", id_of(room.bo))
    tab.type("Amount (USD)", "7")
    if each(true, false) {
      tab.reload()
    } else {
      tab.back()
      tab.forward()
    }

    tab.click("Record: ann pays you")
    expect tab.value("Amount (USD)") == "192.00" and tab.value("Paid to") == id_of(room.keeper)
  })
}
