import calls { Edit, Seen }
import tasks
import server/scenarios { TestClient, anonymous, move_clock }
import ./account { joined, signed_in }
import ./helpers { billed_room, february, id_of, log_session, paying, record_of }
import ./main { play }
import ./sessions { Entry }
import ./upkeep

with scenarios

test "a payment waits if its payer records it, even a keeper, and is otherwise confirmed at once" {
  play(() => {
    room = billed_room()
    _ = room.bo.send(paying(room.cy, room.bo, 0.01))
    _ = room.keeper.send(paying(room.cy, room.bo, 100_000))
    move_clock(-1h)
    _ = room.cy.send(paying(room.cy, room.bo, 26))
    _ = room.keeper.send(paying(room.keeper, room.bo, 10))
    expect record_of(room.ann) == [
      "Keeper to bo 10.00: recorded Keeper",
      "cy to bo 26.00: recorded cy",
      "cy to bo 100000.00: recorded Keeper, confirmed Keeper",
      "cy to bo 0.01: recorded bo, confirmed bo",
    ]
  })
}

test "while a payment waits, nobody can record another from that payer to that payee" {
  play(() => {
    room = billed_room()
    _ = room.cy.send(paying(room.cy, room.bo, 26))
    for recorder in [copy room.cy, copy room.bo, copy room.keeper] {
      expect recorder.send(paying(room.cy, room.bo, 5)) fails e
        and e.message.contains("already waiting")
    }

    _ = room.bo.send(paying(room.bo, room.cy, 5))
    _ = room.cy.send(paying(room.cy, room.ann, 5))
    _ = room.ann.send(paying(room.ann, room.bo, 5))
    expect record_of(room.ann).size == 4
  })
}

test "when a payer records a payment from two devices at once, just one is saved" {
  play(() => {
    room = billed_room()
    recording = paying(room.cy, room.bo, 26)
    requests = [room.cy.new_call(recording), signed_in("cy").new_call(recording)]
    statuses = simulate(only: [], () => tasks.map(requests, call => call.send().status()))
    expect statuses.sorted() == [200, 400] and record_of(room.ann).size == 1
  })
}

// The page's types can't hold an amount that's out of range.
fn post_amount(payer: TestClient, payee: TestClient, amount: Str) -> Int {
  people = "\"payer_id\":\"{id_of(payer)}\",\"payee_id\":\"{id_of(payee)}\""
  payer.post("/_calls/payments/record", "\{\"entered\":\{{people},\"amount\":{amount}}}").status()
}

test "a payment that's refused leaves no record" {
  play(() => {
    (room, di) = (billed_room(), joined("di"))
    for amount in ["0.00", "-5.00", "100000.01"] {
      expect post_amount(room.ann, room.bo, amount) == 400
    }

    expect room.ann.send(paying(room.ann, room.ann, 5)) fails e and e.message.contains("other than")
    expect room.ann.send(paying(room.ann, di, 5)) fails e and e.message.contains("has logged")
    expect room.ann.send(paying(di, room.ann, 5)) fails e and e.message.contains("has logged")
    expect room.ann.send(paying(room.cy, room.bo, 5)) fails e and e.kind is :forbidden
    expect record_of(room.ann).is_empty()
    expect post_amount(room.ann, room.bo, "5.00") == 200
    expect anonymous().send(Server.payments.list(Query {})) fails e and e.kind is :signed_out
  })
}

test "a payment that's still waiting fixes the currency" {
  play(() => {
    (keeper, ann, bo) = (signed_in("admin"), joined("ann"), joined("bo"))
    _ = (log_session(ann, february(2, 18), 60), log_session(bo, february(3, 18), 60))
    expect keeper.send(paying(keeper, bo, 5)) fails e and e.message.contains("has logged")
    _ = keeper.send(Server.upkeep.set_currency(Edit.of(:usd, :eur)))

    _ = ann.send(paying(ann, bo, 5))
    expect keeper.send(Server.upkeep.set_currency(Edit.of(:eur, :gbp))) fails e
      and e.message.contains("a charge or a payment")
  })
}

test "someone who has been in a payment can be in another, though their session is gone" {
  play(() => {
    (room, di, eve) = (billed_room(), joined("di"), joined("eve"))
    entry = Entry { finished: february(2, 18), minutes: 60 }
    (dis, eves) = (di.send(Server.sessions.log(entry)).id, eve.send(Server.sessions.log(entry)).id)
    di.send(Server.payments.take_step(di.send(paying(di, room.bo, 5)), :withdrawn))
    di.send(Server.sessions.delete(dis, Seen.of(entry)))
    eve.send(Server.sessions.delete(eves, Seen.of(entry)))
    _ = di.send(paying(di, room.bo, 5))
    expect eve.send(paying(eve, room.bo, 5)) fails e and e.message.contains("has logged")
  })
}

test "each person is offered just the steps that would be taken, and a repeat adds none" {
  play(() => {
    room = billed_room()
    id = room.cy.send(paying(room.cy, room.bo, 26))
    if each(false, true) { room.bo.send(Server.payments.take_step(id, :confirmed)) }
    user = copy [room.cy, room.bo, room.keeper, room.ann][each(0..4)]
    kind = StepKind.all[each(0..4)]
    before = user.send(Server.payments.list(Query {})).rows[0]
    for _ in 0..2 {
      user.send(Server.payments.take_step(id, kind)) catch e {
        expect e.kind is :invalid | :forbidden
      }
    }

    after = user.send(Server.payments.list(Query {})).rows[0]
    expect after.steps.size - before.steps.size == before.offered.count(it => it == kind)
    expect user.send(Server.payments.waiting()).size == if after.steps.is_empty() { 1 } else { 0 }
  })
}

test "when a payment is confirmed, declined and withdrawn at once, just one of them succeeds" {
  play(() => {
    room = billed_room()
    id = room.cy.send(paying(room.cy, room.bo, 26))
    requests = [
      room.bo.new_call(Server.payments.take_step(id, :confirmed)),
      room.keeper.new_call(Server.payments.take_step(id, :declined)),
      room.cy.new_call(Server.payments.take_step(id, :withdrawn)),
    ]
    statuses = simulate(only: [], () => tasks.map(requests, call => call.send().status()))
    expect statuses.sorted() == [200, 400, 400]
    steps = room.ann.send(Server.payments.list(Query {})).rows[0].steps
    expect steps.size == 1 and statuses[Int(steps[0].kind)] == 200
  })
}
