import calls { Seen }
import server/scenarios
import ./helpers { balances_of, billed, february, id_of, replace_piece }
import ./history
import ./kit
import ./main { play }
import ./paid_shares
import ./rooms { february_room }
import ./upkeep

with scenarios

test "canceling a charge puts the old piece back, and its sessions stay frozen" {
  play(() => {
    room = february_room()
    before = room.ann.send(Server.kit.piece(room.crash))
    charge = replace_piece(room.crash, 2_400, february(15, 12))
    expect room.ann.send(Server.cancellations.cancel(charge)) fails e and e.kind is :forbidden
    room.keeper.send(Server.cancellations.cancel(charge))

    expect room.ann.send(Server.kit.piece(room.crash)) == before
    expect balances_of(room.ann) == "Keeper 0.00, ann 0.00, bo 0.00"
    expect room.ann.send(Server.history.session(room.first_session)).row.is_frozen
    expect room.keeper.send(Server.paid_shares.mark_unpaid(charge, id_of(room.ann))) fails e
      and e.message.contains("canceled")
  })
}

test "canceling a charge again doesn't undo the one that took its place" {
  play(() => {
    room = february_room()
    mistake = replace_piece(room.crash, 2_400)
    room.keeper.send(Server.cancellations.cancel(mistake))
    expect billed(room.ann, replace_piece(room.crash, 240)) == "ann 180 180.00, bo 60 60.00"
    expect room.keeper.send(Server.cancellations.cancel(mistake)) fails e
      and e.message.contains("already been canceled")
  })
}

test "a charge can't be canceled while it has a later one, or its piece is gone" {
  play(() => {
    room = february_room()
    (first, second) =
      (replace_piece(room.crash, 240, february(15, 12)), replace_piece(room.crash, 240))
    expect room.keeper.send(Server.cancellations.cancel(first)) fails e
      and e.message.contains("replaced again")

    room.keeper.send(Server.cancellations.cancel(second))

    crash = room.keeper.send(Server.kit.piece(room.crash)).details
    room.keeper.send(Server.upkeep.retire(room.crash, Seen.of(crash)))
    expect room.keeper.send(Server.cancellations.cancel(first)) fails e
      and e.message.contains("are final")
    expect balances_of(room.ann) == "Keeper 240.00, ann -160.00, bo -80.00"
  })
}
