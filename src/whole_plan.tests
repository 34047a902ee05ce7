// Most of these are the cases that came with "Everyone has paid".
import tasks
import test_tabs { BrowserTab, becomes_true, css, role }
import server/scenarios { TestClient, anonymous, kill, start, wait }
import ../share/plan_lines { dues_in }
import ./account { UserName, signed_in }
import ./helpers {
  add_piece, agreeing, balances_of, id_of, march, paying, plan_of, record_of, replace_piece,
  rows_of,
}
import ./main { play }
import ./people
import ./rooms { billed_room }

with scenarios

const first_balances = "Keeper 240.00, ann -192.00, bo 26.00, cy -74.00"
const all_square = "Keeper 0.00, ann 0.00, bo 0.00, cy 0.00"

const three_payments: List<Text> = [
  "cy to bo 26.00: recorded Keeper, confirmed Keeper",
  "cy to Keeper 48.00: recorded Keeper, confirmed Keeper",
  "ann to Keeper 192.00: recorded Keeper, confirmed Keeper",
]

fn says_to_check(error: calls.CallError) -> Bool { error.message.contains("Check the plan again") }

test "each line becomes a payment that counts at once, in the plan's order" {
  play(() => {
    room = billed_room()
    expect room.keeper.send(agreeing(room.keeper)).size == 3
    expect balances_of(room.ann) == all_square and plan_of(room.ann) == ""
    expect record_of(room.ann) == three_payments
    kill()
    start([])
    expect balances_of(room.ann) == all_square and record_of(room.ann) == three_payments
    expect room.keeper.send(agreeing(room.keeper)) fails e and e.message.contains("no line")
  })
}

test "a line with someone who's disabled is recorded, and can be reversed by itself" {
  play(() => {
    room = billed_room()
    room.keeper.send(Server.people.set_disabled(id_of(room.bo), true))
    ids = room.keeper.send(agreeing(room.keeper))
    expect balances_of(room.ann) == all_square
    room.keeper.send(Server.payments.take_step(ids[2], :reversed))
    expect balances_of(room.ann) == "Keeper 0.00, ann 0.00, bo 26.00, cy -26.00"
    expect record_of(room.ann) == ["{three_payments[0]}, reversed Keeper"] + three_payments[1..]
  })
}

test "a line that the keeper pays is recorded once, and waits for someone else" {
  play(() => {
    room = billed_room()
    room.keeper.send(Server.people.set_role(id_of(room.ann), :keeper))
    (anns, keepers) = (agreeing(room.ann), agreeing(room.keeper))
    ids = room.ann.send(anns)
    expect balances_of(room.bo) == "Keeper 192.00, ann -192.00, bo 0.00, cy 0.00"
    expect room.ann.send(anns) fails e and says_to_check(e)
    expect room.keeper.send(keepers) fails e and says_to_check(e)
    expect record_of(room.bo) == [
      "cy to bo 26.00: recorded ann, confirmed ann",
      "cy to Keeper 48.00: recorded ann, confirmed ann",
      "ann to Keeper 192.00: recorded ann",
    ]
    room.keeper.send(Server.payments.take_step(ids[0], :confirmed))
    expect balances_of(room.bo) == all_square
  })
}

test "a drummer, a stranger and a keeper who has been demoted are refused" {
  play(() => {
    room = billed_room()
    room.keeper.send(Server.people.set_role(id_of(room.bo), :keeper))
    asking = agreeing(room.bo)
    room.keeper.send(Server.people.set_role(id_of(room.bo), :drummer))
    for drummer in [copy room.ann, copy room.bo] {
      expect drummer.send(asking) fails e and e.kind is :forbidden
    }

    expect anonymous().send(asking) fails e and e.kind is :signed_out
    expect record_of(room.ann).is_empty()
  })
}

// ## Only what was shown

test "nothing is recorded unless the lines are just those to record, in order" {
  play(() => {
    room = billed_room()
    dues = dues_in(room.keeper.send(Server.plan.lines()))
    var raised = copy dues
    raised[2].amount = 26.01
    wrong: List<List<Due>> = [[], dues[..2], dues + dues[2..], dues.reversed(), raised]
    for agreed in wrong {
      expect room.keeper.send(Server.whole_plan.record(Seen.of(agreed))) fails e
        and says_to_check(e)
    }

    expect record_of(room.ann).is_empty()
  })
}

test "a line that was left out isn't recorded when its payment stops waiting" {
  play(() => {
    room = billed_room()
    id = room.ann.send(paying(room.ann, room.keeper, 100))
    asking = agreeing(room.keeper)
    room.ann.send(Server.payments.take_step(id, :withdrawn))
    expect room.keeper.send(asking) fails e and says_to_check(e)
    expect balances_of(room.ann) == first_balances and record_of(room.ann).size == 1
  })
}

test "a change that leaves the lines to record alone doesn't stop them" {
  play(() => {
    room = billed_room()
    id = room.ann.send(paying(room.ann, room.keeper, 100))
    asking = agreeing(room.keeper)
    room.keeper.send(Server.payments.take_step(id, :confirmed))
    _ = room.ann.send(paying(room.ann, room.keeper, 92))
    _ = room.bo.send(paying(room.bo, room.cy, 5))
    _ = room.cy.send(Server.account.rename(calls.Edit.of("cy", "Cyrus")))
    expect room.keeper.send(asking).size == 2
    expect balances_of(room.ann) == "Keeper 92.00, ann -92.00, bo 0.00, Cyrus 0.00"
  })
}

// ## Only once

test "agreeing again records nothing, though new charges have brought the same lines back" {
  play(() => {
    room = billed_room()
    (shown, asking) = (plan_of(room.keeper), agreeing(room.keeper))
    _ = room.keeper.send(asking)
    _ = replace_piece(add_piece("China", 240, march(1, 12)), 240, march(10, 12))
    _ = replace_piece(add_piece("Tom head", 30, march(1, 12)), 30, march(10, 12), id_of(room.ann))
    _ = replace_piece(add_piece("Hats", 100, march(1, 12)), 100, march(10, 12), id_of(room.bo))
    expect plan_of(room.keeper) == shown
    expect room.keeper.send(asking) fails e and says_to_check(e)
    expect balances_of(room.ann) == first_balances and record_of(room.ann) == three_payments

    _ = room.keeper.send(agreeing(room.keeper))
    expect balances_of(room.ann) == all_square
  })
}

test "nor does it undo their reversal" {
  play(() => {
    room = billed_room()
    asking = agreeing(room.keeper)
    for id in room.keeper.send(asking) {
      room.keeper.send(Server.payments.take_step(id, :reversed))
    }

    expect room.keeper.send(asking) fails e and says_to_check(e)
    expect balances_of(room.ann) == first_balances
  })
}

test "when two devices agree as a payer records a line, just one of the three gets it" {
  set_time_limit(2m)
  play(() => {
    room = billed_room()
    asking = agreeing(room.keeper)
    requests = [
      room.keeper.new_call(asking),
      signed_in("admin").new_call(asking),
      room.cy.new_call(paying(room.cy, room.keeper, 48)),
    ]
    statuses = simulate(only: [], () => tasks.map(requests, call => call.send().status()))
    cys: List<Text> = ["cy to Keeper 48.00: recorded cy"]
    expect statuses[2] == 200
    if statuses[..2] == [400, 400] {
      expect record_of(room.ann) == cys and balances_of(room.ann) == first_balances
    } else {
      expect statuses[..2].sorted() == [200, 400]
      expect record_of(room.ann) == cys + three_payments and balances_of(room.ann) == all_square
    }
  })
}

test "whatever fails, all of the payments are recorded or none, and trying again is safe" {
  set_time_limit(2m)
  play(() => {
    room = billed_room()
    asking = agreeing(room.keeper)
    is_answered = simulate(() => room.keeper.post_call(asking).end is :status(200))
    saved = record_of(room.ann)
    expect saved == three_payments or (saved.is_empty() and not is_answered)
    expect room.keeper.post_call(asking).status() == if saved.is_empty() { 200 } else { 400 }
    expect record_of(room.ann) == three_payments
  })
}

// ## Through the page

const button = "Everyone has paid"

const check_again =
  "The plan has changed since you were shown it, so this recorded nothing. Check the plan again."

const three_lines: List<Text> = [
  "ann to Keeper $192.00",
  "cy to Keeper $48.00",
  "cy to bo $26.00",
  "Total $266.00",
]

const cys_lines: List<Text> = ["cy to Keeper $48.00", "cy to bo $26.00", "Total $74.00"]

fn open_question(keeper: TestClient) -> BrowserTab {
  tab = keeper.open_tab("/charges")
  tab.click(button)
  tab
}

fn to_record(tab: BrowserTab) -> List<Text> { tab.texts(css(".to-record li")) }

fn left_out(tab: BrowserTab) -> List<Text> { tab.texts(css(".left-out li")) }

fn plan_amounts(tab: BrowserTab) -> List<Text> { tab.texts(css(".plan strong")) }

test "a keeper is shown the lines and their total, backs out, and then agrees" with test_tabs {
  play(() => {
    room = billed_room()
    for drummer in [copy room.ann, copy room.bo] {
      theirs = drummer.open_tab("/charges")
      expect plan_amounts(theirs).size == 3 and not theirs.is_visible(button)
    }

    tab = open_question(room.keeper)
    expect to_record(tab) == three_lines and not tab.is_visible("Left out")
    tab.click("Cancel")
    expect record_of(room.ann).is_empty() and tab.count(css(".plan button")) == 3

    tab.click(button)
    tab.click("Record 3 payments")
    expect tab.is_visible("Recorded 3 payments, for $266.00.") and to_record(tab).is_empty()
    expect tab.is_visible("Everyone is square.") and not tab.is_visible(button)
    steps = "Recorded by Keeper, Mar 20, 2027, 9:00 AM Confirmed by Keeper, Mar 20, 2027, 9:00 AM"
    expect rows_of(room.ann.open_tab("/charges"), "Payments") == [
      "cy to bo Confirmed | {steps} | $26.00",
      "cy to Keeper Confirmed | {steps} | $48.00",
      "ann to Keeper Confirmed | {steps} | $192.00",
    ]
  })
}

test "the question leaves out a line whose payment waits, and says so" with test_tabs {
  play(() => {
    room = billed_room()
    _ = room.ann.send(paying(room.ann, room.keeper, 100))
    tab = open_question(room.keeper)
    expect to_record(tab) == cys_lines
    expect left_out(tab)
      == ["ann to Keeper A payment from ann to Keeper is already waiting. $192.00"]
    tab.click("Record 2 payments")
    expect tab.is_visible("Recorded 2 payments, for $74.00.")
    expect balances_of(room.ann) == "Keeper 192.00, ann -192.00, bo 0.00, cy 0.00"
    expect plan_amounts(tab) == ["$192.00"] and not tab.is_visible(button)

    tab.click(css(".waiting button", text: "Confirm"))
    tab.click(button)
    expect to_record(tab) == ["ann to Keeper $92.00", "Total $92.00"]
    tab.click("Record 1 payment")
    expect balances_of(room.ann) == all_square
  })
}

test "the question leaves out a line that's too large, and says so" with test_tabs {
  play(() => {
    room = billed_room()
    _ = room.ann.send(paying(room.keeper, room.ann, 100_000))
    tab = open_question(room.keeper)
    expect to_record(tab) == cys_lines
    expect left_out(tab) == [
      "ann to Keeper It's too large, since a payment can't be for more than 100,000. $100,192.00",
    ]
    tab.click("Record 2 payments")
    expect balances_of(room.ann) == "Keeper 100192.00, ann -100192.00, bo 0.00, cy 0.00"
    expect not tab.is_visible(button)
  })
}

test "the total can be more than one payment can" with test_tabs {
  play(() => {
    room = billed_room()
    _ = room.ann.send(paying(room.keeper, room.ann, 99_808))
    tab = open_question(room.keeper)
    expect to_record(tab).last() == "Total $100,074.00"
    tab.click("Record 3 payments")
    expect tab.is_visible("Recorded 3 payments, for $100,074.00.")
    expect balances_of(room.ann) == all_square
  })
}

test "a keeper is told, before and after, that what they paid themselves waits" with test_tabs {
  play(() => {
    room = billed_room()
    room.keeper.send(Server.people.set_role(id_of(room.ann), :keeper))
    tab = open_question(room.ann)
    own = "ann to Keeper You paid this, so it will wait for Keeper or another keeper to confirm it. $192.00"
    expect to_record(tab) == [own] + three_lines[1..]
    tab.click("Record 3 payments")
    expect tab.is_visible(
      "Recorded 3 payments, for $266.00. The $192.00 that you paid waits to be confirmed."
    )
    expect tab.texts(css(".waiting strong")) == ["$192.00"] and not tab.is_visible(button)
  })
}

test "an open question keeps its lines when a payment changes the plan, and is then refused"
    with test_tabs {
  play(() => {
    room = billed_room()
    tab = open_question(room.keeper)
    _ = room.bo.send(paying(room.cy, room.bo, 10))
    wait(10s)
    expect to_record(tab) == three_lines
    tab.click("Record 3 payments")
    expect tab.count(role(:alert), showing: check_again) == 1 and to_record(tab).is_empty()
    expect plan_amounts(tab) == ["$192.00", "$48.00", "$16.00"]
    expect record_of(room.ann) == ["cy to bo 10.00: recorded bo, confirmed bo"]

    tab.click(button)
    expect to_record(tab) == three_lines[..2] + ["cy to bo $16.00", "Total $256.00"]
    tab.click("Record 3 payments")
    expect balances_of(room.ann) == all_square and not tab.is_visible(check_again)
  })
}

test "an open question is refused once one of its lines has a payment waiting" with test_tabs {
  play(() => {
    room = billed_room()
    tab = open_question(room.keeper)
    _ = room.cy.send(paying(room.cy, room.keeper, 48))
    tab.click("Record 3 payments")
    expect tab.is_visible(check_again) and balances_of(room.ann) == first_balances
    expect record_of(room.ann) == ["cy to Keeper 48.00: recorded cy"]
  })
}

test "the plan is recorded once, though a reply is lost and a second device agrees too"
    with test_tabs {
  play(() => {
    room = billed_room()
    (laptop, phone) = (open_question(room.keeper), open_question(signed_in("admin")))
    laptop.set_network(:lost_reply(1), only: "/_calls/whole_plan/record")
    laptop.click("Record 3 payments")
    expect becomes_true(30s, () => laptop.is_visible("Recorded 3 payments, for $266.00."))
    wait(10s)
    phone.click("Record 3 payments")
    expect phone.is_visible(check_again) and phone.is_visible("Everyone is square.")
    expect record_of(room.ann) == three_payments and balances_of(room.ann) == all_square
  })
}

test "the button and its question fit a phone, even with a long name" with test_tabs {
  play(() => {
    room = billed_room()
    name = UserName.of("W".repeat(100)) else panic("that's short enough")
    _ = room.cy.send(Server.account.rename(calls.Edit.of("cy", name)))
    _ = room.cy.send(paying(room.cy, room.bo, 1))
    tab = room.keeper.open_tab("/charges")
    tab.resize(320, 640)
    box = tab.bounding_box(button)
    expect box.x >= 0.0 and box.x + box.width <= 320.0
    tab.click(button)
    for part in [role(:dialog), css(".left-out small")] {
      expect not tab.overflows_horizontally(part)
    }

    tab.click("Record 2 payments")
    expect record_of(room.ann).size == 3
  })
}
