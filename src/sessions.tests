import tasks
import test_tabs { css, open_blank_tab, wait }
import server/scenarios { kill, start, stored_rows }
import ./account { joined, sign_in_by_form, signed_in }
import ./helpers { add_piece, february, log_session, march, rows_of, saved_entry, stats }
import ./kit
import ./main { play }
import ./rooms { february_room, unbilled_room }
import ./upkeep

with scenarios

test "a drummer logs a session, corrects it and deletes it" {
  play(() => {
    (ann, crash) = (joined("ann"), add_piece("Crash", 240))
    entry = Entry { finished: february(2, 18), minutes: 90, swapped: [crash], note: "Paradiddles" }
    id = ann.send(Server.sessions.log(entry)).id
    expect saved_entry(ann, id) == entry

    longer = Entry { ..entry, minutes: 120, swapped: [], note: "Flams" }
    _ = ann.send(Server.sessions.update(id, Edit.of(entry, longer)))
    expect saved_entry(ann, id) == longer
    expect ann.send(Server.sessions.delete(id, Seen.of(entry))) fails e
      and e.message.contains("changed since")

    ann.send(Server.sessions.delete(id, Seen.of(longer)))
    expect saved_entry(ann, id) fails e and e.message == "That session has been deleted."
    expect stored_rows("notes").is_empty()
  })
}

test "nobody else can change a session or read its note, not even a keeper" {
  play(() => {
    entry = Entry { finished: february(2, 18), minutes: 90, note: "Flams" }
    id = joined("ann").send(Server.sessions.log(entry)).id
    for other in [joined("bo"), signed_in("admin")] {
      seen = saved_entry(other, id)
      expect seen.minutes == 90 and seen.note == ""
      expect other.send(Server.sessions.update(id, Edit.of(seen, Entry {
        ..seen,
        minutes: 5,
      }))) fails e and e.message == "Only the drummer who logged a session can change it."

      expect other.send(Server.sessions.delete(id, Seen.of(seen))) fails e and e.kind is :forbidden
    }
  })
}

test "a session can't be logged until it's over" {
  play(() => {
    ann = joined("ann")
    expect log_session(ann, march(2, 8), 60) fails e and e.message.contains("in the future")
    expect log_session(ann, march(1, 8), 61) fails e and e.message.contains("hasn't ended yet")
    _ = log_session(ann, march(1, 8), 60)
  })
}

test "a drummer's sessions may touch but not overlap, though two drummers' may" {
  play(() => {
    ann = joined("ann")
    _ = log_session(ann, february(2, 18), 60)
    for (begins, minutes) in [
      (february(2, 17), 61),
      (february(2, 18) + 59m, 5),
      (february(2, 17), 300),
    ] {
      expect log_session(ann, begins, minutes) fails e and e.message.contains("overlaps")
    }

    _ = (log_session(ann, february(2, 17), 60), log_session(joined("bo"), february(2, 18), 60))
    later = log_session(ann, february(2, 19), 60)
    seen = saved_entry(ann, later)
    moving =
      Server.sessions.update(later, Edit.of(seen, Entry { ..seen, finished: seen.finished - 1m }))
    expect ann.send(moving) fails e and e.message.contains("overlaps")
  })
}

test "only pieces of the kit can be swapped, and each only once" {
  play(() => {
    (ann, crash) = (joined("ann"), add_piece("Crash", 240))
    expect log_session(ann, february(2, 18), 60, swapped: ["gong"]) fails e
      and e.message.contains("isn't part of the kit")
    id = log_session(ann, february(2, 18), 60, swapped: [crash, crash])
    expect saved_entry(ann, id).swapped == [crash]
  })
}

test "a session that's sent from three devices at once is logged once" {
  play(() => {
    ann = joined("ann")
    logging = Server.sessions.log(Entry { finished: february(2, 18), minutes: 60 })
    replies = tasks.map_index(3, _ => ann.post_call(logging))
    expect replies.count(reply => reply.status() == 200) == 1 and stored_rows("sessions").size == 1
  })
}

test "a session that's sent again after the server is killed gets the same answer" {
  play(() => {
    same_call = joined("ann").with_header("idempotency-key", "k1")
    id = log_session(same_call, february(2, 18), 60)
    kill()
    start([])
    expect log_session(same_call, february(2, 18), 60) == id and stored_rows("sessions").size == 1
  })
}

// ## Through the page

test "a session adds to every piece but those that were swapped" with test_tabs {
  play(() => {
    tab = february_room().bo.open_tab("/")
    tab.click("Log a session")
    tab.click("2h")
    expect tab.texts(css("output")) == ["Mar 1, 2027, 7:00 AM to 9:00 AM"]
    tab.click("Snare head")
    tab.click("Log it")
    expect rows_of(tab, "Pieces")
      == ["Crash | 6h | 3h | $240.00 | $120.00", "Snare head | 6h | 3h | $20.00 | $10.00"]

    tab.click("Log a session")
    tab.click("Log it")
    expect tab.texts(css(".field-error"))
      == ["You've already logged a session that overlaps this one."]
    tab.type("Minutes played", "900")
    tab.click("Log it")
    expect tab.is_visible("Enter from 5 to 720 minutes, which is 12 hours.")
  })
}

test "a swap is ticked in advance once it has been made twice running" with test_tabs {
  play(() => {
    room = february_room()
    _ = log_session(room.bo, february(11, 18), 45, swapped: [room.crash, room.snare])
    tab = room.bo.open_tab("/log")
    expect tab.value("Minutes played") == "45"
    expect tab.is_checked("Crash") and not tab.is_checked("Snare head")
  })
}

test "a tick for a spot that has left the kit stays in the log, and isn't carried over"
    with test_tabs {
  play(() => {
    room = unbilled_room()
    _ = log_session(room.bo, march(5, 18), 90, swapped: [room.crash, room.ride])
    _ = log_session(room.bo, march(6, 18), 45, swapped: [room.crash, room.ride])
    ride = room.keeper.send(Server.kit.piece(room.ride)).details
    room.keeper.send(Server.upkeep.retire(room.ride, Seen.of(ride)))

    tab = room.bo.open_tab("/log")
    expect room.bo.send(Server.sessions.habit()).swapped == [room.crash]
    expect tab.value("Minutes played") == "45"
    expect tab.is_checked("Crash")
      and not tab.is_checked("Snare head")
      and not tab.is_visible("Ride")
    expect room.ann.open_tab("/log").value("Minutes played") == "60"

    // The order goes by the new names, whatever their case.
    _ = room.ann.send(Server.account.rename(Edit.of("ann", "Ann")))
    _ = room.bo.send(Server.account.rename(Edit.of("bo", "al")))
    _ = room.cy.send(Server.account.rename(Edit.of("cy", "Cy")))
    tab.visit("/sessions?sort=drummer")
    expect rows_of(tab, "Sessions") == [
      "Mar 3, 2027, 6:00 PM to 7:00 PM | al | 1h",
      "Mar 5, 2027, 6:00 PM to 7:30 PM | al | 1h 30m | Crash, Ride",
      "Mar 6, 2027, 6:00 PM to 6:45 PM | al | 45m | Crash, Ride",
      "Mar 2, 2027, 6:00 PM to 9:00 PM | Ann | 3h",
      "Mar 4, 2027, 6:00 PM to 7:00 PM | Cy | 1h",
    ]
  })
}

test "a session is logged once though the reply is lost" with test_tabs {
  play(() => {
    _ = add_piece("Crash", 240)
    tab = joined("ann").open_tab("/log")
    tab.set_network(:lost_reply(1))
    tab.click("Log it")
    wait(30s)
    expect rows_of(tab, "Pieces") == ["Crash | 1h | 1h | $240.00 | $240.00"]
  })
}

test "times are entered and shown in the drummer's own time zone" with test_tabs {
  play(() => {
    room = february_room()
    tab = open_blank_tab()
    tab.set_time_zone("America/New_York")
    tab.visit("/sessions/{room.first_session}")
    sign_in_by_form(tab, "ann", "a-password")
    expect tab.value("Finished") == "2027-02-02T15:00"
    tab.type("Finished", "2027-02-02T16:00")
    tab.click("Save")
    expect saved_entry(room.ann, room.first_session).finished == february(2, 21)
  })
}

test "a session is a form for its drummer, and only something to read for the rest" with test_tabs {
  play(() => {
    room = february_room()
    (anns, bos) = (room.ann.open_tab("/sessions/{room.first_session}"), room.bo.open_tab("/"))
    anns.click("Crash")
    anns.type("Note to self", "Flams")
    anns.click("Save")
    bos.visit("/sessions/{room.first_session}")
    expect stats(bos) == ["2h", "1 piece"] and bos.is_visible("Crash")
    expect not bos.is_visible("Save") and not bos.received_text().contains("Flams")

    anns.visit("/sessions/{room.first_session}")
    anns.click("Delete")
    anns.click("Delete it")
    expect saved_entry(room.ann, room.first_session) fails e and e.kind is :not_found
  })
}
