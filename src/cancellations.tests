import calls { Seen }
import test_tabs { becomes_true }
import server/scenarios
import ./account { joined }
import ./helpers { balances_of, billed, february, id_of, replace_piece }
import ./history
import ./kit
import ./main { play }
import ./paid_shares
import ./rooms { february_room }
import ./upkeep

with scenarios

test "canceling a charge puts the old piece back, and its sessions stay frozen" {
  play(() => {
    room = february_room()
    before = room.ann.send(Server.kit.piece(room.crash))
    charge = replace_piece(room.crash, 2_400, february(15, 12))
    expect room.ann.send(Server.cancellations.cancel(charge)) fails e and e.kind is :forbidden
    room.keeper.send(Server.cancellations.cancel(charge))

    expect room.ann.send(Server.kit.piece(room.crash)) == before
    expect balances_of(room.ann) == "Keeper 0.00, ann 0.00, bo 0.00"
    expect room.ann.send(Server.history.session(room.first_session)).row.is_frozen
    expect room.keeper.send(Server.paid_shares.mark_unpaid(charge, id_of(room.ann))) fails e
      and e.message.contains("canceled")
  })
}

test "canceling a charge again doesn't undo the one that took its place" {
  play(() => {
    room = february_room()
    mistake = replace_piece(room.crash, 2_400)
    room.keeper.send(Server.cancellations.cancel(mistake))
    expect billed(room.ann, replace_piece(room.crash, 240)) == "ann 180 180.00, bo 60 60.00"
    expect room.keeper.send(Server.cancellations.cancel(mistake)) fails e
      and e.message.contains("already been canceled")
  })
}

test "a charge can't be canceled while it has a later one, or its piece is gone" {
  play(() => {
    room = february_room()
    (first, second) =
      (replace_piece(room.crash, 240, february(15, 12)), replace_piece(room.crash, 240))
    expect room.keeper.send(Server.cancellations.cancel(first)) fails e
      and e.message.contains("replaced again")

    room.keeper.send(Server.cancellations.cancel(second))

    crash = room.keeper.send(Server.kit.piece(room.crash)).details
    room.keeper.send(Server.upkeep.retire(room.crash, Seen.of(crash)))
    expect room.keeper.send(Server.cancellations.cancel(first)) fails e
      and e.message.contains("are final")
    expect balances_of(room.ann) == "Keeper 240.00, ann -160.00, bo -80.00"
  })
}

test "a charge that has been recorded again can't be recorded a third time" with test_tabs {
  play(() => {
    room = february_room()
    mistake = replace_piece(room.crash, 300, february(25, 12))
    room.keeper.send(Server.cancellations.cancel(mistake))
    left_open = room.keeper.open_tab("/kit/{room.crash}/replace?redo={mistake}")
    _ = replace_piece(room.crash, 300, february(15, 12))

    expect not room.keeper.open_tab("/charges/{mistake}").is_visible("Record it again")
    expect becomes_true(10s, () => not left_open.is_visible("Record and charge"))
  })
}

test "recording a charge again keeps the make and model of the new piece" with test_tabs {
  play(() => {
    room = february_room()
    tab = room.keeper.open_tab("/kit/{room.crash}/replace")
    tab.type("Make and model of the new one", "Paiste 2002")
    tab.click("Record and charge")
    tab.click("Cancel this charge")
    tab.click("Cancel the charge")
    tab.click("Record it again")
    tab.click("Record and charge")
    expect room.ann.send(Server.kit.piece(room.crash)).details.model == "Paiste 2002"
  })
}

test "another keeper can redo a charge whose buyer doesn't play" with test_tabs {
  play(() => {
    (room, kim) = (february_room(), joined("kim", :keeper))
    charge = replace_piece(room.crash, 240)
    kim.send(Server.cancellations.cancel(charge))
    tab = kim.open_tab("/charges/{charge}")
    tab.click("Record it again")
    tab.click("Record and charge")
    expect tab.is_visible("was bought by Keeper")
  })
}
