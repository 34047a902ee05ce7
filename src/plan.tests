// Most of these are the cases that came with balances and payments, from end to end.
import server/scenarios { TestClient, anonymous, kill, start }
import ./account { joined }
import ./cancellations
import ./helpers {
  balances_of, billed, id_of, log_session, march, paying, plan_of, record_of, replace_piece,
}
import ./main { play }
import ./payments
import ./people
import ./rooms { billed_room }
import ./rows { StepKind }

with scenarios

const first_balances = "Keeper 240.00, ann -192.00, bo 26.00, cy -74.00"
const first_plan = "ann to Keeper 192.00, cy to Keeper 48.00, cy to bo 26.00"

fn take_step(user: TestClient, id: Str, kind: StepKind) {
  user.send(Server.payments.take_step(id, kind))
}

fn offers(viewer: TestClient) -> List<Bool> {
  viewer.send(Server.plan.lines()).map(line => line.is_offered)
}

test "the first who owes pays the first who's owed, and each line is offered to who may record it" {
  play(() => {
    room = billed_room()
    expect balances_of(room.ann) == first_balances and plan_of(room.ann) == first_plan
    expect offers(room.keeper) == [true, true, true] and offers(room.ann) == [true, false, false]
    expect offers(room.bo) == [false, false, true] and offers(room.cy) == [false, true, true]
    _ = room.cy.send(paying(room.cy, room.keeper, 1))
    expect offers(room.keeper) == [true, false, true] and offers(room.cy) == [false, false, true]
    expect anonymous().send(Server.plan.lines()) fails e and e.kind is :signed_out
  })
}

fn fates(viewer: TestClient) -> List<Text> {
  viewer.send(Server.plan.lines()).map(line => match line.fate {
    some(:recorded(due)) => "{due.amount} {if due.will_wait { "waits" } else { "counts" }}"
    some(:already_waiting) => "already waiting"
    some(:too_large) => "too large"
    none => "not offered"
  })
}

test "only a keeper is told what recording the whole plan would do with each line" {
  play(() => {
    room = billed_room()
    expect fates(room.keeper) == ["192.00 counts", "48.00 counts", "26.00 counts"]
    expect fates(room.ann) == ["not offered", "not offered", "not offered"]
    room.keeper.send(Server.people.set_role(id_of(room.cy), :keeper))
    expect fates(room.cy) == ["192.00 counts", "48.00 waits", "26.00 waits"]
  })
}

test "a line is left out if it's over 100,000, or if a payment waits in the same direction" {
  play(() => {
    room = billed_room()
    _ = room.ann.send(paying(room.keeper, room.ann, 99_808))
    _ = room.bo.send(paying(room.bo, room.cy, 1))
    expect fates(room.keeper) == ["100000.00 counts", "48.00 counts", "26.00 counts"]
    _ = room.ann.send(paying(room.keeper, room.ann, 0.01))
    _ = room.cy.send(paying(room.cy, room.bo, 1))
    expect fates(room.keeper) == ["too large", "48.00 counts", "already waiting"]
    _ = room.ann.send(paying(room.ann, room.keeper, 1))
    expect fates(room.keeper) == ["already waiting", "48.00 counts", "already waiting"]
  })
}

test "a payment that its payer records counts for nothing until it's confirmed" {
  play(() => {
    room = billed_room()
    id = room.ann.send(paying(room.ann, room.keeper, 100))
    expect balances_of(room.ann) == first_balances and plan_of(room.ann) == first_plan
    for other in [copy room.ann, copy room.bo] {
      expect take_step(other, id, :confirmed) fails e and e.kind is :forbidden
    }

    for recorder in [copy room.ann, copy room.keeper] {
      expect recorder.send(paying(room.ann, room.keeper, 92)) fails e
        and e.message.contains("already waiting")
    }

    for _ in 0..2 { take_step(room.keeper, id, :confirmed) }
    for is_restarted in [false, true] {
      if is_restarted {
        kill()
        start([])
      }

      expect record_of(room.bo) == ["ann to Keeper 100.00: recorded ann, confirmed Keeper"]
      expect balances_of(room.ann) == "Keeper 140.00, ann -92.00, bo 26.00, cy -74.00"
      expect plan_of(room.ann) == "ann to Keeper 92.00, cy to Keeper 48.00, cy to bo 26.00"
    }

    expect take_step(room.ann, id, :withdrawn) fails e and e.message.contains("been confirmed")
  })
}

test "withdrawing, declining and reversing are final, and paying too much leaves a credit" {
  play(() => {
    room = billed_room()
    first = room.cy.send(paying(room.cy, room.bo, 26))
    take_step(room.cy, first, :withdrawn)
    expect take_step(room.bo, first, :confirmed) fails e and e.message.contains("been withdrawn")
    take_step(room.bo, room.cy.send(paying(room.cy, room.bo, 26)), :declined)

    third = room.bo.send(paying(room.cy, room.bo, 30))
    expect balances_of(room.ann) == "Keeper 240.00, ann -192.00, bo -4.00, cy -44.00"
    expect plan_of(room.ann) == "ann to Keeper 192.00, bo to Keeper 4.00, cy to Keeper 44.00"
    expect take_step(room.cy, third, :reversed) fails e and e.kind is :forbidden
    take_step(room.bo, third, :reversed)
    expect take_step(room.bo, third, :confirmed) fails e and e.message.contains("been reversed")
    expect balances_of(room.ann) == first_balances
    expect record_of(room.ann) == [
      "cy to bo 30.00: recorded bo, confirmed bo, reversed bo",
      "cy to bo 26.00: recorded cy, declined bo",
      "cy to bo 26.00: recorded cy, withdrawn cy",
    ]
  })
}

test "a charge that has been paid for can be canceled and recorded again, with no refunds" {
  play(() => {
    room = billed_room()
    _ = room.keeper.send(paying(room.ann, room.keeper, 192))
    _ = room.keeper.send(paying(room.cy, room.keeper, 48))
    _ = room.bo.send(paying(room.cy, room.bo, 26))
    expect balances_of(room.ann) == "Keeper 0.00, ann 0.00, bo 0.00, cy 0.00"
    expect plan_of(room.ann) == ""

    _ = log_session(room.cy, march(7, 18), 60)
    room.keeper.send(Server.cancellations.cancel(room.crash_charge))
    expect balances_of(room.ann) == "Keeper -240.00, ann 144.00, bo 48.00, cy 48.00"

    again = replace_piece(room.crash, 240, march(10, 12))
    expect billed(room.ann, again) == "ann 180 120.00, cy 120 80.00, bo 60 40.00"
    expect balances_of(room.ann) == "Keeper 0.00, ann 24.00, bo 8.00, cy -32.00"
    expect plan_of(room.ann) == "cy to ann 24.00, cy to bo 8.00"
  })
}

test "someone who's disabled keeps their place, and a keeper's own payment needs another keeper" {
  play(() => {
    room = billed_room()
    (from_cy, from_keeper) = (paying(room.cy, room.bo, 26), paying(room.keeper, room.bo, 10))
    room.keeper.send(Server.people.set_disabled(id_of(room.bo), true))
    expect balances_of(room.ann) == first_balances and plan_of(room.ann) == first_plan
    _ = room.keeper.send(from_cy)
    expect balances_of(room.ann) == "Keeper 240.00, ann -192.00, bo 0.00, cy -48.00"

    id = room.keeper.send(from_keeper)
    expect take_step(room.keeper, id, :confirmed) fails e and e.kind is :forbidden
    room.keeper.send(Server.people.set_role(id_of(room.ann), :keeper))
    take_step(room.ann, id, :confirmed)
    expect balances_of(room.ann) == "Keeper 250.00, ann -192.00, bo -10.00, cy -48.00"
    expect take_step(room.keeper, id, :reversed) fails e and e.kind is :forbidden
  })
}

test "the plan goes by who was invited first, and not by names or amounts" {
  play(() => {
    (room, al) = (billed_room(), joined("al"))
    _ = log_session(al, march(12, 18), 60)
    _ = room.keeper.send(paying(room.bo, al, 500))
    expect plan_of(room.ann)
      == "ann to Keeper 192.00, cy to Keeper 48.00, cy to bo 26.00, al to bo 500.00"
  })
}
