// Compares what the server shows with what the model says.
import extra/data_table { Query }
import ../../share/plan_lines { dues_in }
import ../balances
import ../charges
import ../corrections { NetChange }
import ../drummers { Stake }
import ../helpers
import ../kit
import ../paid_shares
import ../payments
import ../plan
import ../replacements { Replacement }
import ./model { Changed, Gear, Name, Part, by_invitation, cents_of, may_confirm }
import ./trial { Trial, attempt, time_of }

pub fn check_everything(trial: Trial, viewer: Name) {
  check_kit(trial, viewer)
  check_charges(trial, viewer)
  check_redos(trial)
  check_balances(trial, viewer)
  check_plan(trial, viewer)
  check_payments(trial, viewer)
}

pub fn check_stakes(trial: Trial, stakes: [Stake], parts: [Part]) {
  expect stakes.map(it => (copy it.drummer.id, it.minutes, it.amount.units)).sorted()
    == parts.map(it => (trial.user_id(it.name), 30 * it.slots, it.cents)).sorted()
}

pub fn check_changes(
  trial: Trial,
  shown: [NetChange],
  changes: [Changed],
  gear: Gear,
  from: Int,
  until: Int,
) {
  for name in Name.all {
    var expected = List<(Moment, Int, Int)>()
    for change in reverse changes {
      before = 30 * change.before.slots_on(gear, from, until)
      after = 30 * (change.after.map(it => it.slots_on(gear, from, until)) else 0)
      if change.before.name == name and before != after {
        expected.push((time_of(change.before.playing.start), before, after))
      }
    }

    theirs = shown.filter(it => it.drummer.id == trial.user_id(name))
    expect theirs.size == min(expected.size, 1)
    expect theirs.flat_map(it => it.corrections.map(row => (row.start, row.before, row.after)))
      == expected
    expect theirs.sum(it => it.minutes) == expected.sum(((_, before, after)) => after - before)
  }
}

fn check_kit(trial: Trial, viewer: Name) {
  shown = trial.client(viewer).send(Server.kit.overview())
  var all_parts = List<Part>()
  for gear in Gear.all {
    (piece, on_kit) = (shown.pieces[Int(gear)], trial.model.pieces[Int(gear)])
    parts = trial.model.divide(gear, 100, on_kit.price)
    expect piece.details.installed == time_of(on_kit.installed)
    expect piece.details.price == on_kit.price and piece.details.model == on_kit.make
    expect piece.my_amount.units == cents_of(parts, viewer)
    expect trial.shown_report(gear) == on_kit.report
    check_stakes(trial, piece.stakes, parts)
    net_changes = trial.client(viewer).send(Server.corrections.for_piece(piece.spot_id))
    check_changes(trial, net_changes, trial.model.changes, gear, on_kit.installed, 100)
    all_parts.extend(parts)
  }

  players = Name.all.filter(name => all_parts.any(part => part.name == name))
  expect shown.totals.map(it => (copy it.drummer.id, it.amount.units)).sorted()
    == players.map(name => (trial.user_id(name), cents_of(all_parts, name))).sorted()
}

fn check_charges(trial: Trial, viewer: Name) {
  for charge in trial.model.charges {
    receipt = trial.client(viewer).send(Server.charges.receipt(charge.id))
    check_stakes(trial, receipt.stakes, charge.parts)
    check_changes(
      trial, receipt.net_changes, charge.changes, charge.gear, charge.piece.installed,
      charge.replaced,
    )
    expect (receipt.canceled?.may_redo == true)
      == (trial.model.pieces[Int(charge.gear)].serial == charge.piece.serial)
    expect receipt.reported_by == charge.piece.report?.reporter
    expect receipt.share_markings.map(
      it => "{it.debtor.name} {it.is_paid} {it.marked_by}".lower_ascii()
    ) == charge.markings.map(((debtor, is_paid, by)) => "{debtor.name} {is_paid} {by.name}")
    paid = trial.client(viewer).send(Server.paid_shares.for_charge(charge.id))
    expect paid.map(it => (copy it.debtor.id, it.amount.units)).sorted()
      == charge.paid_by.map(name => (trial.user_id(name), charge.owed_by(name))).sorted()
    expect receipt.row.my_amount.units
      == if charge.is_canceled { 0 } else { cents_of(charge.parts, viewer) }
    expect receipt.uses.map(use => copy use.session_id).sorted() == charge.session_ids.sorted()

    late = trial.model.counted(charge.gear, charge.piece.installed, charge.replaced)
      .filter(it => not charge.is_canceled and not charge.session_ids.has(it.id))
    expect receipt.late_uses.map(use => copy use.session_id).sorted()
      == late.map(it => copy it.id).sorted()
  }
}

// A charge can be recorded again just while the piece that it was for is back on the kit, so no
// purchase is charged for twice. The form then starts with what the keeper had entered.
fn check_redos(trial: Trial) {
  for charge in trial.model.charges {
    entered = Replacement {
      price: charge.price,
      replaced: time_of(charge.replaced),
      buyer_id: trial.user_id(charge.buyer),
      model: charge.new_piece.make,
    }

    for gear in Gear.all {
      asking = Server.replacements.suggestion(trial.spot_id(gear), charge.id)
      is_back = gear == charge.gear and trial.model.pieces[Int(gear)].serial == charge.piece.serial
      expect attempt(() => trial.client(:keeper).send(asking))
        == if is_back { some(copy entered) } else { none }
    }
  }
}

fn check_balances(trial: Trial, viewer: Name) {
  shown = trial.client(viewer).send(Server.balances.everyone())
  names = by_invitation.filter(name => trial.model.has_taken_part(name))
  expect shown.map(it => copy it.drummer.id) == names.map(name => trial.user_id(name))
  for i, name in names {
    expect shown[i].amount.units == trial.model.balance(name)
    expect shown[i].items.map(item => (copy item.id, item.amount.units)) == trial.model.items(name)
  }

  expect trial.client(viewer).send(Server.balances.mine()).units == trial.model.balance(viewer)
}

fn check_plan(trial: Trial, viewer: Name) {
  shown = trial.client(viewer).send(Server.plan.lines())
  expect shown.map(it => (copy it.payer.id, copy it.payee.id, it.amount.units, it.is_offered))
    == trial.model.plan().map(((payer, payee, cents)) => {
      may_record = (viewer == payer or may_confirm(viewer, payer, payee))
        and not trial.model.is_waiting(payer, payee)
      (trial.user_id(payer), trial.user_id(payee), cents, may_record)
    })

  expect dues_in(shown).map(it => (copy it.stamp.payer_id, copy it.stamp.payee_id, it.amount.units))
    == trial.model.lines_to_record()
      .filter(_ => viewer is :keeper)
      .map(((payer, payee, cents)) => (trial.user_id(payer), trial.user_id(payee), cents))
}

fn check_payments(trial: Trial, viewer: Name) {
  shown = trial.client(viewer).send(Server.payments.list(Query { page_size: 100 }))
  expect shown.total == trial.model.payments.size
  for i, row in shown.rows {
    payment = trial.model.payments[trial.model.payments.size - 1 - i]
    expect (row.payer.id, row.payee.id, row.amount.units)
      == (trial.user_id(payment.payer), trial.user_id(payment.payee), payment.cents)
    later = row.steps.map(step => ", {step.kind.name} {step.taken_by}").join("")
    expect "recorded {row.recorded_by}{later}".lower_ascii()
      == payment.steps.map(((word, by)) => "{word} {by.name}").join(", ")
  }

  expect trial.client(viewer).send(Server.payments.waiting()).map(row => copy row.id)
    == trial.model.payments.reversed().filter(it => it.latest() == "recorded").map(it => copy it.id)
}
