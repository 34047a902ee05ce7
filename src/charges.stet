// The charges that have been made, which everyone in the room can see.
import fields
import server/backend { User }
import ../share/minutes { moment_of }
import ../share/prices { Money }
import ../share/roster { Drummer }
import ./access
import ./account
import ./cancellations
import ./corrections { NetChange }
import ./drummers { Stake }
import ./late_sessions
import ./paid_shares { ShareMarking }
import ./redos
import ./rows { Charge, Use }
import ./state { State }

// `model` is the old piece's, and `minutes` is how long it lasted.
pub data ChargeRow {
  key id: Text,
  name: Text,
  model: Text,
  replaced: Moment,
  price: Money,
  buyer: Text,
  minutes: Int,
  my_amount: Money,
  is_canceled: Bool,
  late_count: Int,
}

pub ChargeRow is fields.Fields

fn row_of(user: User, db: State, id: Str, charge: Charge) -> ChargeRow {
  ChargeRow {
    id,
    name: charge.name,
    model: charge.piece.model,
    replaced: moment_of(charge.replaced),
    price: charge.price,
    buyer: account.name_of(db, charge.buyer_id),
    minutes: charge.shares.sum(share => share.minutes),
    my_amount: if charge.stands() { charge.share_of(user.id)?.amount else 0 } else { 0 },
    is_canceled: not charge.stands(),
    late_count: late_sessions.late_uses(db, charge).size,
  }
}

// Gives the charges for one spot, or else all of them.
export query list(user: User, db: State, spot_id: Text?) -> List<ChargeRow> {
  found =
    db.charges.all().to_list().filter(((_, charge)) => spot_id is none or spot_id == charge.spot_id)
  found.map(((id, charge)) => row_of(user, db, id, charge))
}

// A session, and how much of it was played on the piece.
pub data UseRow { session_id: Text, drummer: Drummer, start: Moment, minutes: Int }

pub UseRow is fields.Fields

fn use_row(db: State, use: Use) -> UseRow {
  session = db.sessions.get(use.session_id) else panic("a session that was used can't be deleted")
  UseRow {
    session_id: use.session_id,
    drummer: drummers.drummer(db, use.drummer_id),
    start: moment_of(session.start),
    minutes: use.minutes,
  }
}

pub data Canceled { keeper: Text, at: Moment, may_redo: Bool }

// `cancel_refusal` says why a keeper couldn't cancel the charge, and is none if they could.
pub data Receipt {
  spot_id: Text,
  row: ChargeRow,
  installed: Moment,
  recorded_by: Text,
  reported_by: Text?,
  stakes: List<Stake>,
  uses: List<UseRow>,
  late_uses: List<UseRow>,
  net_changes: List<NetChange>,
  share_markings: List<ShareMarking>,
  canceled: Canceled?,
  cancel_refusal: Text?,
}

export query receipt(user: User, db: State, id: Text) -> Receipt {
  // It shows the saved price and shares, and nothing to pay once the charge has been canceled.
  claim if succeeds {
    db.charges.row(id) is some(saved)
      and (every stake in result.stakes { saved.shares.has(drummers.share_in(stake)) })
      and (every share in saved.shares {
        any stake in result.stakes { drummers.share_in(stake) == share }
      })
      and result.stakes.sum(stake => stake.amount.units)
        == saved.shares.sum(share => share.amount.units)
      and result.row.price == saved.price
      and (saved.canceled is none or result.row.my_amount == 0)
  }

  charge = access.charge(db, id)
  Receipt {
    spot_id: charge.spot_id,
    row: row_of(user, db, id, charge),
    installed: moment_of(charge.piece.installed),
    recorded_by: account.name_of(db, charge.recorded_by),
    reported_by: charge.report.map(report => account.name_of(db, report.reporter_id)),
    stakes: drummers.stakes(db, charge.shares),
    uses: charge.uses.map(use => use_row(db, use)),
    late_uses: late_sessions.late_uses(db, charge).map(use => use_row(db, use)),
    net_changes: corrections.net_changes(db, charge.life(), charge_id: id),
    share_markings: paid_shares.markings(db, id),
    canceled: charge.canceled.map(it => Canceled {
      keeper: account.name_of(db, it.canceled_by),
      at: it.at,
      may_redo: redos.is_allowed(db, id, charge),
    }),
    cancel_refusal: cancellations.refusal(db, id, charge).map(reason => Text(reason)),
  }
}
