import server/scenarios { anonymous }
import ./account { joined }
import ./corrections
import ./helpers { balances_of, billed_room, paying, played_room, replace_piece }
import ./main { play }

with scenarios

test "a balance is made up of the standing charges and the confirmed payments" {
  play(() => {
    (room, di) = (billed_room(), joined("di"))
    expect balances_of(di) == "Keeper 240.00, ann -192.00, bo 26.00, cy -74.00"
    expect di.send(Server.balances.mine()) == 0

    _ = room.keeper.send(paying(room.ann, room.keeper, 100))
    _ = room.ann.send(paying(room.cy, room.ann, 1))
    _ = room.ann.send(paying(room.ann, room.bo, 2))
    room.keeper.send(Server.corrections.cancel(room.ride))
    anns = di.send(Server.balances.everyone())[1]
    expect anns.items.map(item => "{item.source.name} {item.name} {item.amount}") == [
      "charge Crash -144.00",
      "charge Snare head 12.00",
      "payment_made Keeper 100.00",
      "payment_received cy -1.00",
    ]
    expect anns.amount == -33 and room.ann.send(Server.balances.mine()) == -33
  })
}

test "a share that rounds to nothing is no part of a balance" {
  play(() => {
    room = played_room()
    _ = replace_piece(room.crash, 0.01)
    expect balances_of(room.bo) == "Keeper 0.01, ann -0.01, bo 0.00"
    expect room.bo.send(Server.balances.everyone())[2].items.is_empty()
  })
}

test "a stranger sees no balance" {
  play(() => {
    _ = billed_room()
    expect anonymous().send(Server.balances.everyone()) fails e and e.kind is :signed_out
    expect anonymous().send(Server.balances.mine()) fails e and e.kind is :signed_out
  })
}
