import calls { Edit, Seen }
import tasks
import test_tabs { css }
import server/scenarios { kill, start }
import ./account { signed_in }
import ./cancellations
import ./charges
import ./helpers {
  add_piece, billed, building_up, log_session, march, recording, replace_piece, rows_of,
  saved_entry,
}
import ./history
import ./kit { Details }
import ./main { play }
import ./rooms { billed_room, one_piece_room }
import ./sessions { Entry }
import ./upkeep

with scenarios

test "a mark counts as a swap for that spot alone, and its session stays frozen" {
  play(() => {
    room = one_piece_room()
    charge = replace_piece(room.crash, 240, march(10, 12))
    (pedal, stool) = (add_piece("Pedal", 120, march(1, 12)), add_piece("Stool", 40, march(1, 12)))
    entry = saved_entry(room.ann, room.anns_sessions[0])
    expect building_up(room.bo, pedal) == "ann 180 90.00, bo 60 30.00"

    room.ann.send(Server.marks.set(pedal, room.anns_sessions[0], true))
    expect building_up(room.bo, pedal) == "ann 120 80.00, bo 60 40.00"
    room.ann.send(Server.marks.set_all(pedal, true))
    expect building_up(room.bo, pedal) == "bo 60 120.00"
    room.ann.send(Server.marks.set(pedal, room.anns_sessions[2], false))
    expect building_up(room.bo, pedal) == "ann 60 60.00, bo 60 60.00"

    expect building_up(room.bo, stool) == "ann 180 30.00, bo 60 10.00"
    expect billed(room.bo, charge) == "ann 180 180.00, bo 60 60.00"
    expect saved_entry(room.ann, room.anns_sessions[0]) == entry
    shortening =
      Server.sessions.update(room.anns_sessions[0], Edit.of(entry, Entry { ..entry, minutes: 5 }))
    expect room.ann.send(shortening) fails e and e.message.contains("frozen")
    expect room.ann.send(Server.sessions.delete(room.anns_sessions[0], Seen.of(entry))) fails e
      and e.message.contains("frozen")
  })
}

test "a mark is refused on someone else's session, and on one whose form had the tick" {
  play(() => {
    room = one_piece_room()
    charge = replace_piece(room.crash, 240, march(10, 12))
    pedal = add_piece("Pedal", 120, march(1, 12))
    for other in [copy room.bo, copy room.keeper] {
      expect other.send(Server.marks.set(pedal, room.anns_sessions[0], true)) fails e
        and e.kind is :forbidden
    }

    later = log_session(room.ann, march(6, 18), 60)
    expect room.ann.send(Server.marks.set(pedal, later, true)) fails e
      and e.message.contains("there to tick")
    room.keeper.send(Server.cancellations.cancel(charge))
    expect room.ann.send(Server.marks.set(room.crash, room.anns_sessions[0], true)) fails e
      and e.message.contains("there to tick")

    room.ann.send(Server.marks.set_all(pedal, true))
    expect building_up(room.bo, pedal) == "bo 60 60.00, ann 60 60.00"
  })
}

test "a spot's marks can't be changed until its charge is canceled" {
  play(() => {
    room = one_piece_room()
    _ = replace_piece(room.crash, 240, march(10, 12))
    pedal = add_piece("Pedal", 120, march(1, 12))
    first = replace_piece(pedal, 120, march(11, 12))
    expect room.ann.send(Server.marks.set(pedal, room.anns_sessions[0], true)) fails e
      and e.message.contains("has to be canceled first")

    room.keeper.send(Server.cancellations.cancel(first))
    room.ann.send(Server.marks.set_all(pedal, true))
    second = replace_piece(pedal, 120, march(11, 12))
    expect billed(room.bo, first) == "ann 180 90.00, bo 60 30.00"
    expect billed(room.bo, second) == "bo 60 120.00"
    expect room.bo.send(Server.charges.receipt(second)).late_uses.is_empty()
    expect room.ann.send(Server.history.session(room.anns_sessions[0])).missed.is_empty()
    expect room.ann.send(Server.marks.set_all(pedal, false)) fails e
      and e.message.contains("has to be canceled first")
  })
}

test "a mark outlasts an edit of its session or its spot" {
  play(() => {
    room = one_piece_room()
    pedal = add_piece("Pedal", 120, march(1, 12))
    room.ann.send(Server.marks.set(pedal, room.anns_sessions[0], true))
    entry = saved_entry(room.ann, room.anns_sessions[0])
    _ = room.ann.send(Server.sessions.update(room.anns_sessions[0], Edit.of(entry, Entry {
      ..entry,
      minutes: 120,
    })))

    details = room.keeper.send(Server.kit.piece(pedal)).details
    _ = room.keeper.send(Server.upkeep.update(pedal, Edit.of(details, Details {
      ..details,
      price: 60,
    })))

    expect building_up(room.bo, pedal) == "ann 120 40.00, bo 60 20.00"

    room.ann.send(Server.marks.set(pedal, room.anns_sessions[0], false))
    expect building_up(room.bo, pedal) == "ann 240 48.00, bo 60 12.00"
  })
}

test "when a drummer marks a piece as the keeper charges for it, just one of them succeeds" {
  play(() => {
    room = one_piece_room()
    pedal = add_piece("Pedal", 120, march(1, 12))
    setting = room.ann.new_call(Server.marks.set_all(pedal, true))
    charging = room.keeper.new_call(recording(pedal, 120, march(11, 12)))
    replies = simulate(only: [], () => tasks.map([setting, charging], call => call.send()))
    expect replies.count(reply => reply.status() == 200) == 1
  })
}

test "a drummer with frozen sessions needn't pay for a pedal that's dated back" with test_tabs {
  play(() => {
    room = one_piece_room()
    _ = replace_piece(room.crash, 240, march(10, 12))
    tab = room.ann.open_tab("/kit/{add_piece("Pedal", 120, march(1, 12))}")
    expect rows_of(tab, "Shares") == ["ann | 3h | 75.0% | $90.00", "bo | 1h | 25.0% | $30.00"]
    tab.click("Mark all")
    expect rows_of(tab, "Shares") == ["bo | 1h | 100.0% | $120.00"]
  })
}

test "the kit's screen leads a drummer to the sessions that they can mark" with test_tabs {
  play(() => {
    room = one_piece_room()
    _ = add_piece("Gong", 90, march(4, 19))
    tab = room.ann.open_tab("/")
    expect tab.count(css(".markable")) == 0
    expect room.bo.open_tab("/").texts(css(".markable a")) == ["Gong"]

    pedal = add_piece("Pedal", 120, march(1, 12))
    _ = log_session(room.ann, march(6, 18), 30)
    expect room.keeper.open_tab("/").count(css(".markable")) == 0
    tab.reload()
    tab.click(css(".markable a", text: "Pedal"))
    tab.click("Mark Mar 2, 2027, 6:00 PM")
    expect rows_of(tab, "Sessions that you can mark") == [
      "Mar 4, 2027, 6:00 PM | 1h | 1h | Mark",
      "Mar 3, 2027, 6:00 PM | 1h | 1h | Mark",
      "Mar 2, 2027, 6:00 PM I used my own | 1h | 0h | Unmark",
    ]
    tab.click("Mark all")
    tab.click("Unmark Mar 4, 2027, 6:00 PM")
    expect building_up(room.bo, pedal) == "ann 90 72.00, bo 60 48.00"
    expect room.bo.open_tab("/sessions/{room.anns_sessions[0]}").is_visible("Pedal (marked)")
    expect room.bo.open_tab("/sessions?search=pedal").count(css("td", text: "Pedal (marked)")) == 2
    expect room.ann.open_tab("/sessions/{room.anns_sessions[0]}")
      .has_text(css("main"), "your own Pedal")
    tab.click("Unmark all")
    expect building_up(room.bo, pedal) == "ann 210 93.33, bo 60 26.67"
  })
}

test "a drummer is told that a spot's charge has to be canceled first" with test_tabs {
  play(() => {
    room = one_piece_room()
    pedal = add_piece("Pedal", 120, march(1, 12))
    _ = replace_piece(pedal, 120, march(3, 12))
    tab = room.ann.open_tab("/")
    expect tab.count(css(".markable")) == 0
    tab.visit("/kit/{pedal}")
    expect tab.has_text(css("main"), "has to be canceled first") and not tab.is_visible("Mark all")
  })
}

test "a drummer dismisses the notice for one spot, for good and for themselves alone"
    with test_tabs {
  play(() => {
    room = billed_room()
    pedal = add_piece("Pedal", 120, march(1, 12))
    tab = room.ann.open_tab("/")
    tab.click("Dismiss for Pedal")
    expect tab.count(css(".markable")) == 0
    tab.close()
    room.ann.send(Server.marks.dismiss(pedal))
    expect room.ann.send(Server.marks.dismiss("nothing")) fails e and e.kind is :not_found

    kill()
    start([])
    phone = signed_in("ann").open_tab("/", browser: "phone")
    expect phone.is_visible("The kit") and phone.count(css(".markable")) == 0
    expect room.bo.open_tab("/").texts(css(".markable a")) == ["Pedal"]
    phone.visit("/kit/{pedal}")
    phone.click("Mark all")
    expect building_up(room.bo, pedal) == "bo 60 60.00, cy 60 60.00"

    _ = add_piece("Stool", 40, march(1, 12))
    phone.visit("/")
    expect phone.texts(css(".markable a")) == ["Stool"]
    bos = room.bo.open_tab("/")
    bos.click("Dismiss for Stool")
    expect bos.texts(css(".markable a")) == ["Pedal"]
  })
}
