// Rooms as they were saved by the last release in which a share could be marked as paid. No later
// one can make such rows, so test/earlier has each room's data folder, from a scene of that
// release.
import server/scenarios { move_clock, start, write_file }
import ./account { signed_in }
import ./charges
import ./helpers { BilledRoom, billed }
import ./main { play }

const billed_files = embed "../test/earlier/billed_room/"

// It's March 21, which is after all that was saved.
fn play_on(files: [(Str, [u8])], scene: fn()) {
  play(autostart: false, () => {
    for (name, contents) in files { write_file("data/{name}", contents) }
    move_clock(20 * 24h)
    start([])
    scene()
  })
}

// This is `billed_room`, once the keeper had marked Bo's 48.00 for the crash as paid.
pub fn play_billed_room(scene: fn(BilledRoom)) {
  play_on(billed_files, () => {
    (keeper, ann, bo, cy) = (signed_in("admin"), signed_in("ann"), signed_in("bo"), signed_in("cy"))
    ids = ann.send(Server.charges.list(none)).map(row => copy row.id)
    scene(BilledRoom { keeper, ann, bo, cy, crash: ids[0], head: ids[1], ride: ids[2] })
  })
}

test "a room that the earlier release saved still opens" with scenarios {
  play_billed_room(room => {
    expect billed(room.cy, room.crash) == "ann 180 144.00, bo 60 48.00, cy 60 48.00"
    markings = room.cy.send(Server.charges.receipt(room.crash)).markings
    expect markings.map(line => "{line.debtor.name} {line.is_paid}") == ["bo true"]
  })
}
