import test_tabs { becomes_true, css }
import server/scenarios
import ./account { joined }
import ./helpers { february, id_of, replace_piece, rows_of, stats }
import ./main { play }
import ./rooms { february_room }

with scenarios, test_tabs

test "a keeper sees the shares as they type, and the receipt has the same" {
  play(() => {
    room = february_room()
    tab = room.keeper.open_tab("/kit/{room.crash}")
    tab.click("Record replacement")
    expect rows_of(tab, "Shares") == ["ann | 3h | 75.0% | $180.00", "bo | 1h | 25.0% | $60.00"]
    expect tab.texts(css("aside li .drummer")) == ["ann", "bo"]
      and tab.has_text(css("aside"), "Feb 10, 2027, 8:00 PM")

    tab.type("Price paid (USD)", "100")
    tab.type("When the new one went on", "2027-02-03T18:30")
    tab.type("Make and model of the new one", "Paiste 2002")
    tab.type("Bought by", id_of(room.bo))
    shares: List<Text> = ["ann | 2h | 80.0% | $80.00", "bo | 30m | 20.0% | $20.00"]
    expect rows_of(tab, "Shares") == shares
    tab.click("Record and charge")

    expect room.ann.open_tab("/kit/{room.crash}").has_text(css("hgroup"), "Paiste 2002")

    receipt = room.ann.open_tab(tab.address())
    expect stats(receipt) == ["$80.00", "2h 30m", "$100.00"]
      and receipt.is_visible("was bought by bo")
    expect rows_of(receipt, "Shares") == shares
    expect rows_of(receipt, "Sessions that counted")
      == ["Feb 3, 2027, 6:00 PM | bo | 30m", "Feb 2, 2027, 6:00 PM | ann | 2h"]
  })
}

test "a keeper whose form was open doesn't charge for a piece that has been replaced meanwhile" {
  play(() => {
    room = february_room()
    tab = room.keeper.open_tab("/kit/{room.crash}/replace")
    _ = replace_piece(room.crash, 240, february(15, 12))
    expect becomes_true(10s, () => tab.has_text(css("hgroup"), "Feb 15"))
    tab.click("Record and charge")
    expect tab.has_text(css("form"), "has changed since")
    expect room.ann.send(Server.charges.list(none)).size == 1
  })
}

test "the list has every charge, and a piece's screen has its own" {
  play(() => {
    room = february_room()
    _ = replace_piece(room.crash, 300, february(15, 12))
    _ = replace_piece(room.snare, 30, buyer_id: id_of(room.ann))
    crash: Text = "Crash | Feb 15, 2027 | Keeper | 3h | $300.00 | $100.00"
    expect rows_of(room.bo.open_tab("/charges"), "Charges")
      == ["Snare head | Mar 1, 2027 | ann | 6h | $30.00 | $15.00", copy crash]
    expect rows_of(room.bo.open_tab("/kit/{room.crash}"), "Charges") == [crash]
  })
}

test "a room where nothing has broken says so" {
  play(() => {
    expect joined("ann").open_tab("/charges").is_visible("Nothing has given out yet.")
  })
}

test "a session that's frozen while it's being edited says why, and is marked in the log" {
  play(() => {
    room = february_room()
    tab = room.ann.open_tab("/sessions/{room.first_session}")
    _ = replace_piece(room.crash, 240, february(3, 12))
    expect becomes_true(
      10s,
      () => tab.is_visible("This session has been used in a charge, so it's frozen."),
    )
    expect not tab.is_visible("Save") and not tab.is_visible("Delete")
    expect tab.texts(css("main li")) == ["Crash, replaced Feb 3, 2027"]
    tab.click("Sessions")
    expect tab.texts(css("tr:has(.badge) a")) == ["Feb 2, 2027, 6:00 PM to 8:00 PM"]
  })
}
