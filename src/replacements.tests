import calls { Edit }
import tasks
import server/scenarios { kill, start, stored_rows }
import ./helpers {
  add_piece, billed, february, id_of, log_session, march, recording, replace_piece, saved_entry,
}
import ./main { play }
import ./people
import ./rooms { february_room }
import ./sessions { Entry }
import ./upkeep

with scenarios

test "a price is divided by the hours between installation and replacement, and the new piece has the rest" {
  play(() => {
    room = february_room()
    charge = replace_piece(room.crash, 300, february(15, 12))
    kill()
    start([])
    expect billed(room.ann, charge) == "ann 120 200.00, bo 60 100.00"

    crash = room.ann.send(Server.kit.piece(room.crash))
    expect crash.details.installed == february(15, 12) and crash.details.price == 300
    expect crash.minutes == 60 and crash.my_amount == 300
  })
}

test "a session that runs across a replacement is divided between the two pieces" {
  play(() => {
    room = february_room()
    expect billed(room.ann, replace_piece(room.crash, 140, february(3, 18) + 20m))
      == "ann 120 120.00, bo 20 20.00"
    expect billed(room.ann, replace_piece(room.crash, 100, march(1, 9)))
      == "ann 60 60.00, bo 40 40.00"
  })
}

test "nobody is charged for a piece that nobody played" {
  play(() => {
    room = february_room()
    expect billed(room.ann, replace_piece(room.crash, 240, february(2, 18))) == ""
  })
}

test "a drummer who has left is still charged for their hours" {
  play(() => {
    room = february_room()
    room.keeper.send(Server.people.set_disabled(id_of(room.bo), true))
    expect billed(room.ann, replace_piece(room.crash, 240)) == "ann 180 180.00, bo 60 60.00"
  })
}

test "a charge freezes the sessions that it used, and no others" {
  play(() => {
    room = february_room()
    on_own_crash = log_session(room.ann, february(5, 18), 60, swapped: [room.crash])
    afterward = log_session(room.ann, february(15, 12), 60)
    _ = replace_piece(room.crash, 240, february(15, 12))

    seen = saved_entry(room.ann, room.first_session)
    shortening =
      Server.sessions.update(room.first_session, Edit.of(seen, Entry { ..seen, minutes: 5 }))
    expect room.ann.send(shortening) fails e and e.message.contains("frozen")
    expect room.ann.send(Server.sessions.delete(room.first_session, Seen.of(seen))) fails e
      and e.message.contains("frozen")
    for id in [on_own_crash, afterward] {
      entry = saved_entry(room.ann, id)
      room.ann.send(Server.sessions.delete(id, Seen.of(entry)))
    }
  })
}

test "a replacement can't be in the future or before the piece went on" {
  play(() => {
    room = february_room()
    expect replace_piece(room.crash, 240, march(1, 10)) fails e
      and e.message.contains("in the future")
    expect replace_piece(room.crash, 240, february(1, 12)) fails e
      and e.message.contains("after the old piece")
    expect replace_piece(room.crash, 240, buyer_id: "nobody") fails e
      and e.message.contains("Choose yourself")
    expect room.ann.send(recording(room.crash, 240)) fails e and e.kind is :forbidden
  })
}

test "a charge isn't made from shares that are out of date" {
  play(() => {
    room = february_room()
    stale = recording(room.crash, 240)
    _ = log_session(room.bo, february(25, 18), 60)
    expect room.keeper.send(stale) fails e and e.message.contains("The hours have just changed.")
  })
}

test "a piece that's recorded from three screens at once is charged for once" {
  play(() => {
    room = february_room()
    call = recording(add_piece("Ride", 300), 300)
    replies = tasks.map_index(3, _ => room.keeper.post_call(call))
    expect replies.count(reply => reply.contains("has already been replaced")) == 2
    expect stored_rows("charges").size == 1
  })
}

test "when a drummer deletes a session as the keeper charges for it, just one of them succeeds" {
  play(() => {
    simulate(only: [], () => {
      room = february_room()
      seen = saved_entry(room.ann, room.first_session)
      deleting = room.ann.new_call(Server.sessions.delete(room.first_session, Seen.of(seen)))
      charging = room.keeper.new_call(recording(room.crash, 240))
      replies = tasks.map([deleting, charging], call => call.send())
      expect replies.count(reply => reply.status() == 200) == 1
    })
  })
}

test "a piece that replaced another can't be dated back into that one's life" {
  play(() => {
    room = february_room()
    _ = replace_piece(room.crash, 240, february(15, 12))
    seen = room.keeper.send(Server.kit.piece(room.crash)).details
    backdating = Edit.of(seen, Details { ..seen, installed: february(2, 12) })
    expect room.keeper.send(Server.upkeep.update(room.crash, backdating)) fails e
      and e.message.contains("replaced another")
    _ = room.keeper.send(Server.upkeep.update(room.crash, Edit.of(seen, Details {
      ..seen,
      price: 9,
    })))
  })
}
