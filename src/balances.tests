import calls { Seen }
import test_tabs { BrowserTab, css }
import server/scenarios { anonymous }
import ./account { joined }
import ./cancellations
import ./helpers { balances_of, paying, replace_piece, rows_of, stats }
import ./kit
import ./main { play }
import ./rooms { billed_room, february_room }
import ./upkeep

with scenarios

test "a balance is made up of the standing charges and the confirmed payments" {
  play(() => {
    (room, di) = (billed_room(), joined("di"))
    expect balances_of(di) == "Keeper 240.00, ann -192.00, bo 26.00, cy -74.00"
    expect di.send(Server.balances.mine()) == 0

    _ = room.keeper.send(paying(room.ann, room.keeper, 100))
    _ = room.ann.send(paying(room.cy, room.ann, 1))
    _ = room.ann.send(paying(room.ann, room.bo, 2))
    room.keeper.send(Server.cancellations.cancel(room.ride_charge))
    anns = di.send(Server.balances.everyone())[1]
    expect anns.items.map(item => "{item.source.name} {item.name} {item.amount}") == [
      "charge Crash -144.00",
      "charge Snare head 12.00",
      "payment_made Keeper 100.00",
      "payment_received cy -1.00",
    ]
    expect anns.amount == -33 and room.ann.send(Server.balances.mine()) == -33
  })
}

test "a share that rounds to nothing is no part of a balance" {
  play(() => {
    room = february_room()
    _ = replace_piece(room.crash, 0.01)
    expect balances_of(room.bo) == "Keeper 0.01, ann -0.01, bo 0.00"
    expect room.bo.send(Server.balances.everyone())[2].items.is_empty()
  })
}

test "a stranger sees no balance" {
  play(() => {
    _ = billed_room()
    expect anonymous().send(Server.balances.everyone()) fails e and e.kind is :signed_out
    expect anonymous().send(Server.balances.mine()) fails e and e.kind is :signed_out
  })
}

// ## Through the page

fn headline(tab: BrowserTab) -> Text {
  "{tab.texts(css(".stats > :last-child dt")).join("")} {stats(tab).last() else ""}"
}

test "each person's headline is one net figure, on Charges and on the kit" with test_tabs {
  play(() => {
    (room, di) = (billed_room(), joined("di"))
    for (address, figures) in [("/charges", 1), ("/", 2)] {
      tabs = [room.ann, room.bo, di].map(person => person.open_tab(address))
      expect tabs.map(tab => headline(tab))
        == ["You owe $192.00", "You're owed $26.00", "You're square $0.00"]
      expect stats(tabs[0]).size == figures
    }

    for piece in room.keeper.send(Server.kit.overview()).pieces {
      room.keeper.send(Server.upkeep.retire(piece.spot_id, Seen.of(piece.details)))
    }

    expect headline(room.ann.open_tab("/")) == "You owe $192.00"
  })
}

test "everyone sees the plan and each balance, which opens to what makes it up" with test_tabs {
  play(() => {
    room = billed_room()
    tab = room.cy.open_tab("/charges")
    expect tab.texts(css(".plan .drummer")) == ["ann pays Keeper", "You pay Keeper", "You pay bo"]
    expect tab.texts(css(".plan strong")) == ["$192.00", "$48.00", "$26.00"]
    expect tab.texts(css(".balances .drummer")) == ["Keeper", "ann", "bo", "cy"]
    expect tab.texts(css(".balances summary strong"))
      == ["+$240.00", "−$192.00", "+$26.00", "−$74.00"]

    _ = room.keeper.send(paying(room.ann, room.keeper, 100))
    _ = room.ann.send(paying(room.bo, room.ann, 1))
    tab.reload()
    tab.click(css("summary", showing: "ann"))
    expect rows_of(tab, "Balance of ann") == [
      "Crash | Mar 10, 2027 | −$144.00",
      "Snare head | Mar 10, 2027 | +$12.00",
      "Ride | Mar 10, 2027 | −$60.00",
      "Payment to Keeper | Mar 20, 2027 | +$100.00",
      "Payment from bo | Mar 20, 2027 | −$1.00",
    ]
    tab.click(css("details[open] a", text: "Ride"))
    expect tab.address() == "/charges/{room.ride_charge}"
  })
}

test "a new room has no balances and no plan" with test_tabs {
  play(() => {
    tab = joined("ann").open_tab("/charges")
    expect tab.is_visible("Everyone is square.") and headline(tab) == "You're square $0.00"
    expect tab.is_visible("Nobody has played or bought anything yet.")
  })
}
