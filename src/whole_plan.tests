// Most of these are the cases that came with "Everyone has paid".
import tasks
import server/scenarios { anonymous, kill, start }
import ./account { signed_in }
import ./helpers {
  add_march_piece, agreeing, balances_of, billed_room, dues_of, id_of, march, paying, plan_of,
  record_of, replace_piece,
}
import ./main { play }
import ./people

with scenarios

const first_balances = "Keeper 240.00, ann -192.00, bo 26.00, cy -74.00"
const all_square = "Keeper 0.00, ann 0.00, bo 0.00, cy 0.00"

const three_payments: List<Text> = [
  "cy to bo 26.00: recorded Keeper, confirmed Keeper",
  "cy to Keeper 48.00: recorded Keeper, confirmed Keeper",
  "ann to Keeper 192.00: recorded Keeper, confirmed Keeper",
]

fn says_to_check(error: calls.CallError) -> Bool { error.message.contains("Check the plan again") }

test "each line becomes a payment that counts at once, in the plan's order" {
  play(() => {
    room = billed_room()
    expect room.keeper.send(agreeing(room.keeper)).size == 3
    expect balances_of(room.ann) == all_square and plan_of(room.ann) == ""
    expect record_of(room.ann) == three_payments
    kill()
    start([])
    expect balances_of(room.ann) == all_square and record_of(room.ann) == three_payments
    expect room.keeper.send(agreeing(room.keeper)) fails e and e.message.contains("no line")
  })
}

test "a line with someone who's disabled is recorded, and can be reversed by itself" {
  play(() => {
    room = billed_room()
    room.keeper.send(Server.people.set_disabled(id_of(room.bo), true))
    ids = room.keeper.send(agreeing(room.keeper))
    expect balances_of(room.ann) == all_square
    room.keeper.send(Server.payments.take_step(ids[2], :reversed))
    expect balances_of(room.ann) == "Keeper 0.00, ann 0.00, bo 26.00, cy -26.00"
    expect record_of(room.ann) == ["{three_payments[0]}, reversed Keeper"] + three_payments[1..]
  })
}

test "a line that the keeper pays is recorded once, and waits for someone else" {
  play(() => {
    room = billed_room()
    room.keeper.send(Server.people.set_role(id_of(room.ann), :keeper))
    (anns, keepers) = (agreeing(room.ann), agreeing(room.keeper))
    ids = room.ann.send(anns)
    expect balances_of(room.bo) == "Keeper 192.00, ann -192.00, bo 0.00, cy 0.00"
    expect room.ann.send(anns) fails e and says_to_check(e)
    expect room.keeper.send(keepers) fails e and says_to_check(e)
    expect record_of(room.bo) == [
      "cy to bo 26.00: recorded ann, confirmed ann",
      "cy to Keeper 48.00: recorded ann, confirmed ann",
      "ann to Keeper 192.00: recorded ann",
    ]
    room.keeper.send(Server.payments.take_step(ids[0], :confirmed))
    expect balances_of(room.bo) == all_square
  })
}

test "a drummer, a stranger and a keeper who has been demoted are refused" {
  play(() => {
    room = billed_room()
    room.keeper.send(Server.people.set_role(id_of(room.bo), :keeper))
    asking = agreeing(room.bo)
    room.keeper.send(Server.people.set_role(id_of(room.bo), :drummer))
    for drummer in [copy room.ann, copy room.bo] {
      expect drummer.send(asking) fails e and e.kind is :forbidden
    }

    expect anonymous().send(asking) fails e and e.kind is :signed_out
    expect record_of(room.ann).is_empty()
  })
}

// ## Only what was shown

test "nothing is recorded unless the lines are just those to record, in order" {
  play(() => {
    room = billed_room()
    dues = dues_of(room.keeper)
    var raised = copy dues
    raised[2].payment.amount = 26.01
    wrong: List<List<Due>> = [[], dues[..2], dues + dues[2..], dues.reversed(), raised]
    for agreed in wrong {
      expect room.keeper.send(Server.whole_plan.record(Seen.of(agreed))) fails e
        and says_to_check(e)
    }

    expect record_of(room.ann).is_empty()
  })
}

test "a line that was left out isn't recorded when its payment stops waiting" {
  play(() => {
    room = billed_room()
    id = room.ann.send(paying(room.ann, room.keeper, 100))
    asking = agreeing(room.keeper)
    room.ann.send(Server.payments.take_step(id, :withdrawn))
    expect room.keeper.send(asking) fails e and says_to_check(e)
    expect balances_of(room.ann) == first_balances and record_of(room.ann).size == 1
  })
}

test "a change that leaves the lines to record alone doesn't stop them" {
  play(() => {
    room = billed_room()
    id = room.ann.send(paying(room.ann, room.keeper, 100))
    asking = agreeing(room.keeper)
    room.keeper.send(Server.payments.take_step(id, :confirmed))
    _ = room.ann.send(paying(room.ann, room.keeper, 92))
    _ = room.bo.send(paying(room.bo, room.cy, 5))
    _ = room.cy.send(Server.account.rename(calls.Edit.of("cy", "Cyrus")))
    expect room.keeper.send(asking).size == 2
    expect balances_of(room.ann) == "Keeper 92.00, ann -92.00, bo 0.00, Cyrus 0.00"
  })
}

// ## Only once

test "agreeing again records nothing, though new charges have brought the same lines back" {
  play(() => {
    room = billed_room()
    (shown, asking) = (plan_of(room.keeper), agreeing(room.keeper))
    _ = room.keeper.send(asking)
    _ = replace_piece(add_march_piece("China", 240), 240, march(10, 12))
    _ = replace_piece(add_march_piece("Tom head", 30), 30, march(10, 12), id_of(room.ann))
    _ = replace_piece(add_march_piece("Hats", 100), 100, march(10, 12), id_of(room.bo))
    expect plan_of(room.keeper) == shown
    expect room.keeper.send(asking) fails e and says_to_check(e)
    expect balances_of(room.ann) == first_balances and record_of(room.ann) == three_payments

    _ = room.keeper.send(agreeing(room.keeper))
    expect balances_of(room.ann) == all_square
  })
}

test "nor does it undo their reversal" {
  play(() => {
    room = billed_room()
    asking = agreeing(room.keeper)
    for id in room.keeper.send(asking) {
      room.keeper.send(Server.payments.take_step(id, :reversed))
    }

    expect room.keeper.send(asking) fails e and says_to_check(e)
    expect balances_of(room.ann) == first_balances
  })
}

test "when two devices agree as a payer records a line, just one of the three gets it" {
  set_time_limit(2m)
  play(() => {
    room = billed_room()
    asking = agreeing(room.keeper)
    requests = [
      room.keeper.new_call(asking),
      signed_in("admin").new_call(asking),
      room.cy.new_call(paying(room.cy, room.keeper, 48)),
    ]
    statuses = simulate(only: [], () => tasks.map(requests, call => call.send().status()))
    cys: List<Text> = ["cy to Keeper 48.00: recorded cy"]
    expect statuses[2] == 200
    if statuses[..2] == [400, 400] {
      expect record_of(room.ann) == cys and balances_of(room.ann) == first_balances
    } else {
      expect statuses[..2].sorted() == [200, 400]
      expect record_of(room.ann) == cys + three_payments and balances_of(room.ann) == all_square
    }
  })
}

test "whatever fails, all of the payments are recorded or none, and trying again is safe" {
  set_time_limit(2m)
  play(() => {
    room = billed_room()
    asking = agreeing(room.keeper)
    is_answered = simulate(() => room.keeper.post_call(asking).end is :status(200))
    saved = record_of(room.ann)
    expect saved == three_payments or (saved.is_empty() and not is_answered)
    expect room.keeper.post_call(asking).status() == if saved.is_empty() { 200 } else { 400 }
    expect record_of(room.ann) == three_payments
  })
}
