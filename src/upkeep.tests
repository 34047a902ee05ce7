import test_tabs { css }
import server/scenarios { TestClient }
import ./account { joined, signed_in }
import ./cancellations
import ./helpers {
  add_piece, building_up, log_session, march, piece_details, replace_piece, rows_of, stats,
}
import ./main { play }
import ./rooms { billed_room, february_room }

with scenarios

fn names_on_kit(drummer: TestClient) -> List<Text> {
  drummer.send(Server.kit.overview()).pieces.map(piece => Text(piece.details.name))
}

test "the standard kit is added once, in the order of the drawing" {
  play(() => {
    keeper = signed_in("admin")
    keeper.send(Server.upkeep.add_standard_kit())
    expect keeper.send(Server.upkeep.add_standard_kit()) fails e
      and e.message == "The kit has already been set up."
    expect names_on_kit(keeper).join(", ")
      == "Hi-hats, Crash, Ride, Snare head, High tom head, Mid tom head, Floor tom head, Kick head"
  })
}

test "two pieces can't share a name or a place, until one is taken off" {
  play(() => {
    keeper = signed_in("admin")
    crash = piece_details("Crash", 240)
    id = keeper.send(Server.upkeep.add(crash))
    expect keeper.send(Server.upkeep.add(piece_details("crash ", 10))) fails e
      and e.message == "The kit already has a piece with that name."
    expect keeper.send(Server.upkeep.add(Details { ..crash, name: "Gong" })) fails e
      and e.message == "Crash is already there in the drawing."

    keeper.send(Server.upkeep.retire(id, Seen.of(crash)))
    _ = keeper.send(Server.upkeep.add(crash))
    _ = (add_piece("Pedal", 90), add_piece("Throne", 70))
    expect names_on_kit(keeper) == ["Crash", "Pedal", "Throne"]
  })
}

test "two pieces' names can't differ by only an extra space" {
  play(() => {
    _ = add_piece("Floor tom", 25)
    expect add_piece("Floor  tom", 25) fails e and e.message.contains("already has a piece")
  })
}

test "a piece can't have been installed in the future, or before 1970" {
  play(() => {
    for (installed, reason) in [
      (march(2, 9), "in the future"),
      (Moment.epoch() - 1m, "too long ago"),
    ] {
      adding = Server.upkeep.add(Details { ..piece_details("Crash", 240), installed })
      expect signed_in("admin").send(adding) fails e and e.message.contains(reason)
    }
  })
}

test "a keeper's old screen can't undo a newer edit, or bring back a piece" {
  play(() => {
    (keeper, id, crash) = (signed_in("admin"), add_piece("Crash", 240), piece_details("Crash", 240))
    dearer = keeper.send(Server.upkeep.update(id, Edit.of(crash, Details { ..crash, price: 260 })))
    expect dearer.price == 260
    expect keeper.send(Server.upkeep.update(id, Edit.of(crash, Details {
      ..crash,
      model: "K",
    }))) fails _

    expect keeper.send(Server.upkeep.retire(id, Seen.of(crash))) fails _

    keeper.send(Server.upkeep.retire(id, Seen.of(dearer)))
    expect keeper.send(Server.upkeep.update(id, Edit.of(dearer, crash))) fails e
      and e.message == "That piece has been taken off the kit."
  })
}

test "a spot that an earlier release added takes no marks, even after it's edited" {
  details = piece_details("Crash", 240)
  var db = State {}
  db.spots.insert("old", Spot {
    name: "Crash",
    place: :left_crash,
    piece: Piece { model: "", price: 240, installed: 0 },
  })

  db.sessions.insert("1", rows.Session { drummer_id: "ann", start: 100, minutes: 60, swapped: [] })
  db.spots.put("old", checked_spot(db, "old", details, details.installed))
  expect access.markable_sessions(db, "ann", "old").is_empty()
  expect access.session_to_mark(db, "ann", "old", "1") fails e and e.kind is :invalid
}

test "a drummer can't change the kit" {
  play(() => {
    (ann, id, crash) = (joined("ann"), add_piece("Crash", 240), piece_details("Crash", 240))
    expect ann.send(Server.upkeep.add(piece_details("Ride", 1))) fails e and e.kind is :forbidden
    expect ann.send(Server.upkeep.update(id, Edit.of(crash, crash))) fails e
      and e.kind is :forbidden
    expect ann.send(Server.upkeep.retire(id, Seen.of(crash))) fails e and e.kind is :forbidden
  })
}

// ## Through the page

test "a keeper adds a piece, corrects its date, and takes it off" with test_tabs {
  play(() => {
    tab = february_room().keeper.open_tab("/")
    tab.click("Add a piece")
    tab.type("Name", "Ride")
    tab.type("Place in the drawing", "ride")
    tab.type("Price of a new one (USD)", "0")
    tab.type("Installed", "2027-02-15T12:00")
    tab.click("Add to the kit")
    expect tab.is_visible("Enter a price from 0.01 to 100,000.")
    tab.type("Price of a new one (USD)", "300")
    tab.click("Add to the kit")
    expect rows_of(tab, "Shares") == ["ann | 1h | 100.0% | $300.00"]

    tab.click("More")
    tab.click("Edit details")
    tab.type("Installed", "2027-04-05T12:00")
    tab.click("Save")
    expect tab.texts(css(".field-error")) == ["That's in the future. Check the date and time."]
    tab.type("Installed", "2027-02-05T12:00")
    tab.click("Save")
    expect rows_of(tab, "Shares") == ["bo | 2h | 66.7% | $200.00", "ann | 1h | 33.3% | $100.00"]

    tab.click("More")
    tab.click("Take off the kit")
    tab.click("Take it off")
    expect tab.address() == "/" and rows_of(tab, "Pieces").size == 2
  })
}

test "a spot's new name shows on its ticks and its pieces, but not on its charges" with test_tabs {
  play(() => {
    room = billed_room()
    _ = log_session(room.bo, march(12, 18), 60, swapped: [room.crash])
    crash = room.keeper.send(Server.kit.piece(room.crash)).details
    renaming = Edit.of(crash, Details { ..crash, name: "Left crash" })
    _ = room.keeper.send(Server.upkeep.update(room.crash, renaming))

    tab = room.ann.open_tab("/charges/{room.crash_charge}")
    expect tab.texts(css("h1")) == ["Crash, replaced Mar 10, 2027"]
    tab.click("Charges")
    tab.click(css("summary", showing: "ann"))
    expect rows_of(tab, "Balance of ann")[0] == "Crash | Mar 10, 2027 | −$144.00"
    tab.click("Sessions")
    expect rows_of(tab, "Sessions")[0] == "Mar 12, 2027, 6:00 PM to 7:00 PM | bo | 1h | Left crash"

    room.keeper.send(Server.cancellations.cancel(room.crash_charge))
    tab.visit("/kit/{room.crash}")
    expect tab.texts(css("h1")) == ["Left crash"]
    expect building_up(room.ann, room.crash) == "ann 180 144.00, bo 60 48.00, cy 60 48.00"
  })
}

test "a keeper chooses the currency, which the first charge fixes" with test_tabs {
  play(() => {
    room = february_room()
    tab = room.keeper.open_tab("/room")
    tab.type("Currency", "eur")
    tab.click("Save currency")
    expect stats(room.ann.open_tab("/"))[0] == "€190.00"

    _ = replace_piece(room.crash, 240)
    tab.type("Currency", "gbp")
    tab.click("Save currency")
    expect tab.is_visible(
      "The currency can't be changed once there has been a charge or a payment."
    )
  })
}
