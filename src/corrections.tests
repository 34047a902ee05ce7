import calls { Edit, Seen }
import test_tabs { BrowserTab, css }
import server/scenarios { TestClient, kill, start, stored_rows }
import ./cancellations
import ./charges
import ./helpers { add_piece, building_up, march, replace_piece, reporting, rows_of, saved_entry }
import ./main { play }
import ./marks
import ./rooms { one_piece_room }
import ./sessions { Entry }

with scenarios

fn correct(drummer: TestClient, id: Str, change: fn(Entry) -> Entry) {
  entry = saved_entry(drummer, id)
  _ = drummer.send(Server.sessions.update(id, Edit.of(entry, change(entry))))
}

fn delete(drummer: TestClient, id: Str) {
  entry = saved_entry(drummer, id)
  drummer.send(Server.sessions.delete(id, Seen.of(entry)))
}

// Opens Ann's corrections, and returns her net change and then each row.
fn anns_corrections(tab: BrowserTab) -> List<Text> {
  tab.click(css("summary"))
  tab.texts(css("summary strong")) + rows_of(tab, "Corrections by ann")
}

// Returns each drummer's net change, and then the minutes before and after each correction.
fn listed(changes: [NetChange]) -> List<Text> {
  changes.map(change => {
    steps = change.corrections.map(row => "{row.before} to {row.after}")
    "{change.drummer.name} {change.minutes}: {steps.join(", ")}"
  })
}

fn on_piece(viewer: TestClient, spot_id: Str) -> List<Text> {
  listed(viewer.send(Server.corrections.for_piece(spot_id)))
}

fn on_receipt(viewer: TestClient, charge_id: Str) -> List<Text> {
  listed(viewer.send(Server.charges.receipt(charge_id)).net_changes)
}

test "everyone can see why a drummer's share of a broken crash has fallen" with test_tabs {
  play(() => {
    room = one_piece_room()
    room.bo.send(reporting(room.crash))
    delete(room.ann, room.anns_sessions[0])
    scenarios.move_clock(24h)
    correct(room.ann, room.anns_sessions[1], entry => Entry { ..entry, minutes: 30 })

    tab = room.bo.open_tab("/kit/{room.crash}")
    expect rows_of(tab, "Shares") == ["ann | 1h 30m | 60.0% | $144.00", "bo | 1h | 40.0% | $96.00"]
    expect tab.texts(css("summary strong")) == ["−90 minutes"]
    shown: List<Text> = [
      "−90 minutes",
      "Mar 21, 2027, 9:00 AM | Mar 3, 2027 | 60 | 30",
      "Mar 20, 2027, 9:00 AM | Mar 2, 2027 (deleted) | 60 | 0",
    ]
    expect anns_corrections(tab) == shown

    form = room.keeper.open_tab("/kit/{room.crash}/replace")
    form.type("When the new one went on", "2027-03-03T12:00")
    expect form.texts(css("summary strong")) == ["−60 minutes"]
    form.type("When the new one went on", "2027-03-10T12:00")
    expect anns_corrections(form) == shown
    form.click("Record and charge")

    kill()
    start([])
    expect anns_corrections(room.bo.open_tab(form.address())) == shown
    expect not room.bo.open_tab("/kit/{room.crash}").is_visible("Corrections")
  })
}

test "only an edit that changes a session's minutes on the piece is listed" with test_tabs {
  play(() => {
    room = one_piece_room()
    correct(room.ann, room.anns_sessions[0], entry => Entry { ..entry, note: "Flams" })
    expect stored_rows("corrections").is_empty()
    correct(room.ann, room.anns_sessions[1], entry => Entry { ..entry, finished: march(6, 19) })
    expect on_piece(room.bo, room.crash).is_empty()

    correct(room.bo, room.bos_session, entry => Entry { ..entry, minutes: 90 })
    correct(room.ann, room.anns_sessions[2], entry => Entry { ..entry, swapped: [room.crash] })
    expect on_piece(room.bo, room.crash) == ["ann -60: 60 to 0", "bo 30: 60 to 90"]
    expect building_up(room.bo, room.crash) == "ann 120 137.14, bo 90 102.86"

    // With this date, the move took an hour from the old crash and gave it to the new one.
    charge = replace_piece(room.crash, 240, march(6, 12))
    expect on_receipt(room.bo, charge) == ["ann -120: 60 to 0, 60 to 0", "bo 30: 60 to 90"]
    expect anns_corrections(room.bo.open_tab("/kit/{room.crash}"))
      == ["+60 minutes", "Mar 20, 2027, 9:00 AM | Mar 3, 2027 (moved to Mar 6, 2027) | 0 | 60"]
  })
}

test "each mark and unmark is a correction to that spot's piece, and to no other" {
  play(() => {
    room = one_piece_room()
    charge = replace_piece(room.crash, 240, march(10, 12))
    (pedal, stool) = (add_piece("Pedal", 120, march(1, 12)), add_piece("Stool", 40, march(1, 12)))
    room.ann.send(Server.marks.set(pedal, room.anns_sessions[0], true))
    room.ann.send(Server.marks.set_all(pedal, true))
    room.ann.send(Server.marks.set(pedal, room.anns_sessions[2], false))
    expect on_piece(room.bo, pedal) == ["ann -120: 0 to 60, 60 to 0, 60 to 0, 60 to 0"]
    expect on_piece(room.bo, stool).is_empty() and on_receipt(room.bo, charge).is_empty()
  })
}

test "a receipt has only the corrections that were made before its charge" {
  play(() => {
    room = one_piece_room()
    _ = replace_piece(room.crash, 240, march(10, 12))
    pedal = add_piece("Pedal", 120, march(1, 12))
    first = replace_piece(pedal, 120, march(11, 12))
    room.keeper.send(Server.cancellations.cancel(first))
    scenarios.move_clock(each(0h, -2h))
    room.ann.send(Server.marks.set_all(pedal, true))
    second = replace_piece(pedal, 120, march(11, 12))
    expect on_receipt(room.bo, first).is_empty()
    expect on_receipt(room.bo, second) == ["ann -180: 60 to 0, 60 to 0, 60 to 0"]
  })
}

test "a keeper can page through corrections in the form without recording the charge"
    with test_tabs {
  play(() => {
    room = one_piece_room()
    pedal = add_piece("Pedal", 120, march(1, 12))
    for i in 0..9 { room.ann.send(Server.marks.set_all(pedal, i % 2 == 0)) }
    form = room.keeper.open_tab("/kit/{pedal}/replace")
    expect anns_corrections(form).size == 1 + 25
    form.click("Next page")
    expect rows_of(form, "Corrections by ann").size == 2 and stored_rows("charges").is_empty()
    form.click("Record and charge")
    expect stored_rows("charges").size == 1
  })
}
