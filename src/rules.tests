// These tests break each rule on purpose. The mutations never do, so nothing else would notice if a
// rule were weakened or removed.
import server/private_rows { Private }
import ../share/minutes { Minute }
import ../share/playing { Note }
import ./roles { Role }
import ./rows {
  Cancellation, Charge, Correction, PaidShare, Payment, Piece, Report, Session, Share, Spot, Step,
  StepKind, ShareUnmarking, Use,
}

const crash = Spot {
  name: "Crash",
  place: :left_crash,
  piece: Piece { model: "", price: 200, installed: 0 },
}

const anns_hour = Session { drummer_id: "ann", start: 100, minutes: 60, swapped: [] }

// A room with a crash, which Ann has played for an hour.
fn room() -> State {
  var db = State {}
  db.spots.insert("crash", crash)
  db.sessions.insert("1", anns_hour)
  db.notes.insert(("ann", "1"), Private("ann", "Flams"))
  db
}

const now = Moment.epoch() + 1_000m

// Returns the rule that this edit breaks, if it's made now. Kim is the keeper.
fn broken_rule(user_id: Str, make_edit: fn(edit State), before: State = room()) -> Text? {
  role = if user_id == "kim" { Role.keeper } else { Role.drummer }
  var after = copy before, tx = saved_state.fake_tx(user_id, now, role.rank())
  make_edit(edit after)
  saved_state.run_rules(before, after, edit tx)
  tx.broken_rule.map(error => Text(error.text()))
}

test "only a keeper can set someone else's name" {
  expect broken_rule(each("ann", "kim"), db => db.names.put("ann", "Ann")) is none
  expect broken_rule("bo", db => db.names.put("ann", "Ann"))
    == "only a keeper can set someone else's name"
}

test "no two people have the same name" {
  var named_room = room()
  named_room.names.put("ann", "Ann")
  expect broken_rule("ann", db => db.names.put("ann", "ANN"), named_room) is none
  expect broken_rule("bo", db => db.names.put("bo", "ANN"), named_room)
    == "no two people have the same name"
}

fn retire(edit db: State) {
  _ = db.spots.update("crash", spot => { spot.is_retired = true })
}

test "only a keeper can change the kit" {
  expect broken_rule("kim", retire) is none
  expect broken_rule("ann", retire) == "only a keeper can change the kit"
  expect broken_rule("ann", db => db.spots.remove("crash")) == "only a keeper can change the kit"
}

test "a spot is never erased, and taking it off the kit is final" {
  rule = "a spot is never erased, and taking it off the kit is final"
  var retired_room = room()
  retire(edit retired_room)
  expect broken_rule("kim", db => db.spots.remove("crash")) == rule
  expect broken_rule("kim", db => db.spots.put("crash", crash), retired_room) == rule
}

test "a report is its reporter's, though a keeper can remove or restore it" {
  rule = "a report is its reporter's, though a keeper can remove or restore it"
  anns_report = Report { reporter_id: "ann", damage: "", reported: Moment.epoch() }
  var reported_room = room()
  reported_room.reports.put("crash", anns_report)
  expect broken_rule("ann", db => db.reports.put("crash", anns_report)) is none
  expect broken_rule("kim", db => db.reports.put("crash", anns_report)) == rule
  expect broken_rule(each("ann", "kim"), db => db.reports.remove("crash"), reported_room) is none
  expect broken_rule("bo", db => db.reports.remove("crash"), reported_room) == rule
}

// Changes or deletes Ann's session, and records that.
fn correct(edit db: State, after: Session?) {
  before = db.sessions.get("1") else panic("every room has that session")
  db.corrections.put(("1", "{db.corrections.size()}"), Correction { made: now, before, after })
  if after is some(session) { db.sessions.put("1", session) } else { db.sessions.remove("1") }
}

test "drummers change only their own sessions" {
  (rule, other) = ("drummers change only their own sessions", each("bo", "kim"))
  expect broken_rule("ann", db => correct(edit db, none)) is none
  expect broken_rule(other, db => db.sessions.remove("1")) == rule
  expect broken_rule(other, db => db.sessions.put(each("1", "2"), Session {
    ..anns_hour,
    start: 500,
  })) == rule

  expect broken_rule("ann", db => db.sessions.put("1", Session { ..anns_hour, drummer_id: other }))
    == rule
}

test "drummers change only their own notes" {
  rule = "drummers change only their own notes"
  expect broken_rule("ann", db => db.notes.remove(("ann", "1"))) is none
  expect broken_rule("kim", db => db.notes.put(("ann", "1"), Private("kim", ""))) == rule
  expect broken_rule("kim", db => db.notes.put(("kim", "2"), Private("ann", ""))) == rule
}

test "a session is logged once it's over" {
  expect broken_rule("ann", db => db.sessions.put("2", Session { ..anns_hour, start: 940 })) is none
  expect broken_rule("ann", db => db.sessions.put("2", Session { ..anns_hour, start: 941 }))
    == "a session is logged once it's over"
}

test "a drummer's sessions don't overlap" {
  expect broken_rule("ann", db => db.sessions.put("2", Session {
    ..anns_hour,
    start: each(40, 160),
  })) is none

  expect broken_rule("ann", db => db.sessions.put("2", Session {
    ..anns_hour,
    start: each(41, 159),
  })) == "a drummer's sessions don't overlap"
}

const anns_charge = Charge {
  spot_id: "crash",
  name: "Crash",
  piece: crash.piece,
  replaced: 500,
  price: 240,
  buyer_id: "bo",
  recorded_by: "kim",
  uses: [Use { session_id: "1", drummer_id: "ann", minutes: 60 }],
  shares: [Share { drummer_id: "ann", minutes: 60, amount: 240 }],
}

fn install(edit db: State, installed: Minute) {
  db.spots.put("crash", Spot { ..crash, piece: Piece { ..crash.piece, installed } })
}

fn add_charge(edit db: State, charge: Charge) {
  db.charges.put("c", charge)
  install(edit db, charge.replaced)
}

// The room once Ann has been charged for the crash, which Bo bought.
fn charged_room() -> State {
  var db = room()
  add_charge(edit db, anns_charge)
  db
}

test "a session that was used in a charge is frozen" {
  rule = "a session that was used in a charge is frozen"
  expect broken_rule("ann", db => db.sessions.remove("1"), charged_room()) == rule
  expect broken_rule(
    "ann",
    db => db.sessions.put("1", Session { ..anns_hour, minutes: 5 }),
    charged_room(),
  ) == rule
}

test "a session is frozen from the very change that charges for it" {
  var kims_room = room()
  kims_room.sessions.put("1", Session { ..anns_hour, drummer_id: "kim" })
  kims_charge = Charge {
    ..anns_charge,
    uses: [Use { session_id: "1", drummer_id: "kim", minutes: 60 }],
    shares: [Share { drummer_id: "kim", minutes: 60, amount: 240 }],
  }

  expect broken_rule("kim", db => add_charge(edit db, kims_charge), kims_room) is none
  expect broken_rule("kim", db => {
    add_charge(edit db, kims_charge)
    match each(0..3) {
      0 => db.sessions.remove("1")
      1 => db.sessions.put("1", Session { ..anns_hour, drummer_id: "kim", minutes: 5 })
      else => db.notes.put(("kim", "1"), Private("kim", "Rolls"))
    }
  }, kims_room) == "a session that was used in a charge is frozen"
}

test "a session's note is frozen along with it" {
  (rule, note) = ("a session that was used in a charge is frozen", Private<Note>("ann", "Rolls"))
  expect broken_rule("ann", db => db.notes.put(("ann", "1"), note)) is none
  expect broken_rule("ann", db => db.notes.put(("ann", "1"), note), charged_room()) == rule
  expect broken_rule("ann", db => db.notes.remove(("ann", "1")), charged_room()) == rule
}

const pedal = Spot { ..crash, name: "Pedal", place: :elsewhere, takes_marks: true }

// The charged room once it has a pedal, whose id sorts after that of Ann's session.
fn pedal_room() -> State {
  var db = charged_room()
  db.spots.insert("pedal", pedal)
  db
}

fn set_marks(edit db: State, marked: List<Text>) {
  correct(edit db, Session { ..anns_hour, marked })
}

test "only its drummer can mark a frozen session, and can change nothing else about it" {
  expect broken_rule("ann", db => set_marks(edit db, ["pedal"]), pedal_room()) is none
  expect broken_rule(each("bo", "kim"), db => set_marks(edit db, ["pedal"]), pedal_room())
    == "drummers change only their own sessions"

  marked = Session { ..anns_hour, marked: ["pedal"] }
  edited = each(
    Session { ..marked, start: 99 },
    Session { ..marked, minutes: 5 },
    Session { ..marked, swapped: ["pedal"] },
  )
  expect broken_rule("ann", db => db.sessions.put("1", edited), pedal_room())
    == "a session that was used in a charge is frozen"
}

test "a mark is for a spot that came after the session, and has no standing charge" {
  rule = "a mark is for a spot that came after the session, and has no standing charge"
  var db = pedal_room()
  db.spots.insert("0", Spot { ..pedal, name: "Earlier" })
  db.spots.insert("older", Spot { ..pedal, name: "Older", takes_marks: false })
  expect broken_rule("ann", it => set_marks(edit it, [each("0", "older", "unknown")]), db) == rule

  born_marked = Session { ..anns_hour, start: 600, marked: ["pedal"] }
  expect broken_rule("ann", it => it.sessions.put("2", born_marked), db) == rule

  db.charges.put("p", Charge { ..anns_charge, spot_id: "pedal" })
  expect broken_rule("ann", it => set_marks(edit it, ["pedal"]), db) == rule
  set_marks(edit db, ["pedal"])
  expect broken_rule("ann", it => set_marks(edit it, []), db) == rule
}

test "a drummer dismisses only their own notice, and for good" {
  rule = "a drummer dismisses only their own notice, and for good"
  var db = pedal_room()
  expect broken_rule("ann", it => it.dismissals.put(("ann", "pedal"), now), db) is none
  expect broken_rule("kim", it => it.dismissals.put(("ann", "pedal"), now), db) == rule
  db.dismissals.put(("ann", "pedal"), now)
  expect broken_rule("ann", it => it.dismissals.remove(("ann", "pedal")), db) == rule
}

test "every change to a session is recorded" {
  rule = "every change to a session is recorded"
  shorter = Session { ..anns_hour, minutes: 5 }
  expect broken_rule("ann", db => correct(edit db, shorter)) is none
  expect broken_rule("ann", db => db.sessions.put("1", shorter)) == rule
  expect broken_rule("ann", db => db.sessions.remove("1")) == rule
  expect broken_rule(
    "ann",
    db => db.sessions.put("1", Session { ..anns_hour, marked: ["pedal"] }),
    pedal_room(),
  ) == rule
}

test "a correction says just what happened, and is never edited or erased" {
  rule = "a correction says just what happened, and is never edited or erased"
  deletion = Correction { made: now, before: anns_hour, after: none }
  forged = each(
    Correction { ..deletion, made: now - 1m },
    Correction { ..deletion, before: Session { ..anns_hour, minutes: 5 } },
    Correction { ..deletion, after: Session { ..anns_hour, minutes: 5 } },
  )
  expect broken_rule("ann", db => {
    db.sessions.remove("1")
    db.corrections.put(("1", "0"), forged)
  }) == rule

  expect broken_rule("ann", db => correct(edit db, anns_hour)) == rule

  var corrected_room = room()
  correct(edit corrected_room, none)
  user = each("ann", "kim")
  expect broken_rule(user, db => db.corrections.put(("1", "0"), forged), corrected_room) == rule
  expect broken_rule(user, db => db.corrections.remove(("1", "0")), corrected_room) == rule
}

test "only a keeper can make a charge" {
  expect broken_rule("kim", db => add_charge(edit db, anns_charge)) is none
  expect broken_rule("bo", db => db.charges.put("c", anns_charge))
    == "only a keeper can make a charge"
}

test "a charge is the price divided by the hours" {
  wrong = each(
    Charge { ..anns_charge, price: 241 },
    Charge { ..anns_charge, uses: [] },
    Charge { ..anns_charge, replaced: 159 },
    Charge { ..anns_charge, piece: Piece { ..crash.piece, installed: 1 } },
    Charge { ..anns_charge, shares: [Share { drummer_id: "bo", minutes: 60, amount: 240 }] },
  )
  expect broken_rule("kim", db => add_charge(edit db, wrong))
    == "a charge is the price divided by the hours"
}

test "a charge isn't dated in the future" {
  expect broken_rule("kim", db => add_charge(edit db, Charge { ..anns_charge, replaced: 1_000 }))
    is none
  expect broken_rule("kim", db => add_charge(edit db, Charge { ..anns_charge, replaced: 1_001 }))
    == "a charge isn't dated in the future"
}

const by_kim = Cancellation { canceled_by: "kim", at: now }

fn cancel(edit db: State) {
  db.charges.put("c", Charge { ..anns_charge, canceled: by_kim })
  install(edit db, crash.piece.installed)
}

test "a charge names who recorded it, and who canceled it and when" {
  rule = "a charge names who recorded it, and who canceled it and when"
  expect broken_rule("kim", db => add_charge(edit db, Charge { ..anns_charge, recorded_by: "bo" }))
    == rule

  forged =
    each(Cancellation { ..by_kim, canceled_by: "bo" }, Cancellation { ..by_kim, at: now - 1m })
  expect broken_rule("kim", db => {
    cancel(edit db)
    db.charges.put("c", Charge { ..anns_charge, canceled: forged })
  }, charged_room()) == rule
}

test "a charge is never edited or erased" {
  rule = "a charge is never edited or erased"
  var canceled_room = charged_room()
  cancel(edit canceled_room)
  expect broken_rule("kim", cancel, charged_room()) is none
  expect broken_rule("kim", db => db.charges.put("c", anns_charge), canceled_room) == rule
  expect broken_rule("kim", db => db.charges.remove("c"), charged_room()) == rule
  expect broken_rule(
    "kim",
    db => db.charges.put("c", Charge { ..anns_charge, buyer_id: "kim" }),
    charged_room(),
  ) == rule
}

const swap_rule = "a charge puts the new piece on, and canceling it puts the old one back"

test "a charge puts the new piece on at the minute that the old one came off" {
  expect broken_rule("kim", db => db.charges.put("c", anns_charge)) == swap_rule
  expect broken_rule("kim", db => {
    add_charge(edit db, anns_charge)
    install(edit db, each(499, 501, 900))
  }) == swap_rule

  // This would freeze Ann's session, and charge her nothing for it.
  expect broken_rule("kim", db => add_charge(edit db, Charge { ..anns_charge, canceled: by_kim }))
    == swap_rule
}

test "canceling a charge puts the old piece back, just as it was" {
  wrong = each(
    Piece { ..crash.piece, installed: 500 },
    Piece { ..crash.piece, installed: 1 },
    Piece { ..crash.piece, price: 240 },
  )
  expect broken_rule("kim", db => {
    cancel(edit db)
    db.spots.put("crash", Spot { ..crash, piece: wrong })
  }, charged_room()) == swap_rule
}

const edge_crack = Report { reporter_id: "ann", damage: "edge crack", reported: Moment.epoch() }
const keyhole = Report { reporter_id: "bo", damage: "keyhole", reported: now - 1m }
const reported_charge = Charge { ..anns_charge, report: edge_crack }

// The charged room, if Ann had reported the old crash and Bo has reported the new one.
fn twice_reported_room() -> State {
  var db = room()
  add_charge(edit db, reported_charge)
  db.reports.put("crash", keyhole)
  db
}

// Cancels that room's charge, which keeps one report, and leaves another on the kit.
fn cancel_with_reports(edit db: State, kept: Report?, on_kit: Report?) {
  cancel(edit db)
  db.charges.put("c", Charge {
    ..reported_charge,
    canceled: Cancellation { ..by_kim, new_report: kept },
  })

  if on_kit is some(report) { db.reports.put("crash", report) } else { db.reports.remove("crash") }
}

test "a report goes with its piece, and comes back with it" {
  rule = "a report goes with its piece, and comes back with it"
  var reported_room = room()
  reported_room.reports.put("crash", edge_crack)
  expect broken_rule("kim", db => add_charge(edit db, anns_charge), reported_room) == rule
  expect broken_rule("kim", db => add_charge(edit db, reported_charge)) == rule

  expect broken_rule(
    "kim",
    db => cancel_with_reports(edit db, keyhole, edge_crack),
    twice_reported_room(),
  ) is none
  expect broken_rule(
    "kim",
    db => cancel_with_reports(edit db, none, edge_crack),
    twice_reported_room(),
  ) == rule

  wrong = each(none, some(keyhole))
  expect broken_rule(
    "kim",
    db => cancel_with_reports(edit db, keyhole, wrong),
    twice_reported_room(),
  ) == rule
}

test "a keeper restores someone else's report only as it was, and with a change of piece" {
  rule = "a report is its reporter's, though a keeper can remove or restore it"
  var db = twice_reported_room()
  expect broken_rule("kim", it => it.reports.put("crash", edge_crack), db) == rule

  cancel_with_reports(edit db, keyhole, edge_crack)
  report = each(
    keyhole,
    Report { ..keyhole, reporter_id: "cy" },
    Report { ..keyhole, damage: "" },
    Report { ..keyhole, reported: now },
  )
  expect broken_rule("kim", it => {
    it.charges.put("d", reported_charge)
    install(edit it, reported_charge.replaced)
    it.reports.put("crash", report)
  }, db) == if report == keyhole { none } else { some(Text(rule)) }
}

// The charge for the crash that took the first one's place, which nobody played.
const next_charge = Charge {
  ..anns_charge,
  piece: Piece { ..crash.piece, installed: 500 },
  replaced: 700,
  uses: [],
  shares: [],
}

fn charge_again(edit db: State) {
  db.charges.put("d", next_charge)
  install(edit db, next_charge.replaced)
}

test "only a spot's latest charge can be canceled" {
  var db = charged_room()
  charge_again(edit db)
  expect broken_rule("kim", cancel, db) == swap_rule
}

test "a piece that has been taken off the kit isn't charged for, and its charges stand" {
  var db = charged_room()
  retire(edit db)
  canceled = Charge { ..anns_charge, canceled: by_kim }
  expect broken_rule("kim", charge_again, charged_room()) is none
  expect broken_rule("kim", it => it.charges.put("d", next_charge), db) == swap_rule
  expect broken_rule("kim", it => it.charges.put("c", canceled), db) == swap_rule
}

test "no time at a spot is charged for twice, or left out" {
  rule = "no time at a spot is charged for twice, or left out"
  expect broken_rule("kim", db => install(edit db, each(499, 501, 900)), charged_room()) == rule
  expect broken_rule("kim", db => {
    add_charge(edit db, anns_charge)
    db.charges.put("d", anns_charge)
  }) == rule
}

// No change could make these rows, but they could come from a backup or another release.
test "a server starts on a spot's charges just when each minute belongs to one piece" {
  (installed, present) = (each(499, 500, 501), each(699, 700, 701))
  var db = charged_room()
  db.charges.put(each("a", "d"), Charge {
    ..next_charge,
    piece: Piece { ..crash.piece, installed },
  })

  db.charges.put("e", Charge { ..anns_charge, replaced: 600, canceled: by_kim })
  install(edit db, present)
  expect lives_are_unbroken(State {}, db) == (installed == 500 and present == 700)

  db.spots.remove("crash")
  expect not lives_are_unbroken(State {}, db)
}

test "a server starts on a drummer's sessions just when they don't overlap" {
  var db = room()
  (drummer_id, start) = (each("ann", "bo"), each(159, 160))
  db.sessions.put("2", Session { ..anns_hour, drummer_id, start })
  expect sessions_are_apart(State {}, db) == (drummer_id == "bo" or start == 160)
}

const from_ann = Payment {
  payer_id: "ann",
  payee_id: "bo",
  amount: 5,
  recorded_by: "ann",
  recorded: now,
  steps: [],
}

fn step(kind: StepKind, taken_by: Str) -> Step { Step { kind, taken_by, taken: now } }

fn with_steps(steps: List<Step>) -> Payment { Payment { ..from_ann, steps } }

// The charged room, once Ann's payment to Bo has had these steps.
fn paying_room(steps: List<Step>) -> State {
  var db = charged_room()
  db.payments.insert("p", with_steps(steps))
  db
}

fn broken_by_payment(user_id: Str, payment: Payment, before: State = charged_room()) -> Text? {
  broken_rule(user_id, db => db.payments.put("p", payment), before)
}

test "a payment is recorded by its payer, its payee or a keeper, in their own name" {
  rule = "a payment is recorded by its payer, its payee or a keeper, in their own name"
  expect broken_by_payment("ann", from_ann) is none
  expect broken_by_payment("ann", Payment { ..from_ann, recorded_by: "bo" }) == rule
  expect broken_by_payment("ann", Payment { ..from_ann, recorded: now - 1m }) == rule
  expect broken_by_payment("bo", Payment { ..from_ann, recorded_by: "bo" }) == rule

  user = each("ann", "bo", "cy", "kim")
  confirmed = Payment { ..from_ann, recorded_by: user, steps: [step(:confirmed, user)] }
  expect broken_by_payment(user, confirmed)
    == if user is "bo" | "kim" { none } else { some(Text(rule)) }
}

test "a payment is between people who have taken part, and doesn't join one that waits" {
  rule = "a payment is between people who have taken part, and doesn't join one that waits"
  expect broken_by_payment("ann", Payment { ..from_ann, payee_id: "di" }) == rule
  expect broken_by_payment("di", Payment { ..from_ann, payer_id: "di", recorded_by: "di" }) == rule
  expect broken_rule("ann", db => db.payments.put("q", from_ann), paying_room([])) == rule

  // Bo has done nothing here but be in a payment.
  var db = room()
  db.payments.insert("earlier", with_steps([step(:declined, "bo")]))
  expect broken_by_payment("ann", from_ann, db) is none
}

test "a payment's people, amount and past steps are never changed or erased" {
  rule = "a payment's people, amount and past steps are never changed or erased"
  db = paying_room([step(:confirmed, "bo")])
  reversed = with_steps([step(:confirmed, "bo"), step(:reversed, "kim")])
  expect broken_by_payment("kim", reversed, db) is none
  forged = each(
    Payment { ..reversed, payer_id: "cy" },
    Payment { ..reversed, payee_id: "cy" },
    Payment { ..reversed, amount: 6 },
    Payment { ..reversed, recorded_by: "bo" },
    with_steps([step(:confirmed, "kim"), step(:reversed, "kim")]),
    with_steps([step(:reversed, "kim")]),
    from_ann,
  )
  expect broken_by_payment("kim", forged, db) == rule
  expect broken_rule("kim", it => it.payments.remove("p"), db) == rule
}

const step_rule = "a payment's step is taken in turn, by someone who may, in their own name"

test "a payment's step is taken in turn, by someone who may" {
  histories: List<List<StepKind>> = [
    [],
    [:confirmed],
    [:declined],
    [:withdrawn],
    [:confirmed, :reversed],
  ]
  var accepted = List<Text>()
  for history in histories {
    past = history.map(kind => step(kind, if kind is :withdrawn { "ann" } else { "bo" }))
    for kind in StepKind.all {
      for user in ["ann", "bo", "cy", "kim"] {
        broken = broken_by_payment(user, with_steps(past + [step(kind, user)]), paying_room(past))
        expect broken is none or broken == step_rule
        if broken is none {
          accepted.push("{history.last()?.name else "waiting"} {kind.name} {user}")
        }
      }
    }
  }

  expect accepted == [
    "waiting confirmed bo", "waiting confirmed kim", "waiting declined bo", "waiting declined kim",
    "waiting withdrawn ann", "confirmed reversed bo", "confirmed reversed kim",
  ]
}

test "a payment's step names who took it, and when" {
  forged = each(step(:confirmed, "kim"), Step { ..step(:confirmed, "bo"), taken: now - 1m })
  expect broken_by_payment("bo", with_steps([forged]), paying_room([])) == step_rule
}

// The rule about steps refuses these first, so the later one is asked directly.
test "nobody can make their own payment count, or stop it from counting, even as a keeper" {
  tx = saved_state.fake_tx("ann", now, Role.keeper.rank())
  confirmed = paying_room([step(:confirmed, "bo")])
  reversed = paying_room([step(:confirmed, "bo"), step(:reversed, "ann")])
  for (before, after) in [
    (paying_room([]), paying_room([step(:confirmed, "ann")])),
    (confirmed, reversed),
  ] {
    expect not steps_are_in_turn(before, after, tx)
      and not payers_move_no_balance(before, after, tx)
  }

  expect payers_move_no_balance(paying_room([]), paying_room([step(:withdrawn, "ann")]), tx)
}

test "no payment changes a charge" {
  expect broken_rule("kim", db => {
    db.payments.put("p", with_steps([step(:confirmed, "kim")]))
    cancel(edit db)
  }, paying_room([])) == "no payment changes a charge"
}

fn mark_paid(edit db: State, debtor_id: Str, marked_by: Str = "kim") {
  db.paid_shares.put(("c", debtor_id), PaidShare { marked_by, marked: now })
}

const by_bo = PaidShare { marked_by: "bo", marked: now - 1m }
const kims_unmarking = ShareUnmarking { paid: by_bo, unmarked_by: "kim", unmarked: now }

// The charged room once Bo has marked Ann's share as paid.
fn settled_room() -> State {
  var db = charged_room()
  db.paid_shares.put(("c", "ann"), by_bo)
  db
}

fn unmark(edit db: State, unmarking: ShareUnmarking) {
  db.paid_shares.remove(("c", "ann"))
  db.unmarkings.put(("c", "ann", "1"), unmarking)
}

test "no share is marked as paid any more" {
  user = each("ann", "bo", "kim")
  expect broken_rule(
    user,
    db => mark_paid(edit db, "ann", user),
    each(charged_room(), settled_room()),
  ) == "no share is marked as paid any more"
}

test "a share is unmarked by the buyer or a keeper, and never the debtor" {
  rule = "a share is unmarked by the buyer or a keeper, and never the debtor"
  user = each("ann", "bo", "cy", "kim")
  unmarking = ShareUnmarking { ..kims_unmarking, unmarked_by: user }
  expect broken_rule(user, db => unmark(edit db, unmarking), settled_room())
    == if user is "bo" | "kim" { none } else { some(Text(rule)) }

  var kims_room = charged_room()
  mark_paid(edit kims_room, "kim", "bo")
  expect broken_rule("kim", db => db.paid_shares.remove(("c", "kim")), kims_room) == rule
}

test "a paid share stays on the record when it's unmarked" {
  rule = "a paid share stays on the record when it's unmarked"
  expect broken_rule("kim", db => unmark(edit db, kims_unmarking), settled_room()) is none
  expect broken_rule("kim", db => db.paid_shares.remove(("c", "ann")), settled_room()) == rule
}

test "an unmarking says just what happened, and is never edited or erased" {
  rule = "an unmarking says just what happened, and is never edited or erased"
  key: (Text, Text, Text) = ("c", "ann", "1")
  forged = each(
    ShareUnmarking { ..kims_unmarking, unmarked_by: "bo" },
    ShareUnmarking { ..kims_unmarking, unmarked: now - 1m },
    ShareUnmarking { ..kims_unmarking, paid: PaidShare { ..by_bo, marked_by: "kim" } },
  )
  var db = settled_room()
  expect broken_rule("kim", it => unmark(edit it, forged), db) == rule
  expect broken_rule("kim", it => it.unmarkings.put(key, kims_unmarking), db) == rule

  unmark(edit db, kims_unmarking)
  expect broken_rule("kim", it => it.unmarkings.put(key, forged), db) == rule
  expect broken_rule("kim", it => it.unmarkings.remove(key), db) == rule
}

test "a server starts on a paid share just when it was owed" {
  // Bo bought the piece, Cy's share rounded to nothing, and Di has none.
  var shared_room = room()
  add_charge(edit shared_room, Charge {
    ..anns_charge,
    shares: [
      Share { drummer_id: "ann", minutes: 60, amount: 120 },
      Share { drummer_id: "bo", minutes: 60, amount: 120 },
      Share { drummer_id: "cy", minutes: 1, amount: 0 },
    ],
  })

  debtor_id = each("ann", "bo", "cy", "di")
  mark_paid(edit shared_room, debtor_id)
  expect only_debts_are_paid(State {}, shared_room) == (debtor_id == "ann")
}

test "nothing is paid toward a canceled charge" {
  rule = "nothing is paid toward a canceled charge"
  var paid_room = charged_room(), canceled_room = charged_room()
  mark_paid(edit paid_room, "ann")
  cancel(edit canceled_room)
  expect broken_rule("kim", cancel, paid_room) == rule
  mark_paid(edit canceled_room, "ann")
  expect paid_charges_stand(State {}, paid_room) and not paid_charges_stand(State {}, canceled_room)
}

test "only a keeper sets the currency, before the first charge or payment" {
  rule = "only a keeper sets the currency, before the first charge or payment"
  expect broken_rule("kim", db => db.currency = :eur) is none
  expect broken_rule("ann", db => db.currency = :eur) == rule
  expect broken_rule("kim", db => db.currency = :eur, charged_room()) == rule

  var paid_room = room()
  paid_room.payments.insert("p", with_steps([step(:withdrawn, "ann")]))
  expect broken_rule("kim", db => db.currency = :eur, paid_room) == rule
}
