import calls { Seen }
import test_tabs { css }
import server/scenarios
import ./account { joined }
import ./cancellations
import ./charges
import ./earlier { play_billed_room }
import ./helpers {
  balances_of, billed, february, id_of, log_session, march, replace_piece, rows_of, stats,
}
import ./history
import ./kit
import ./main { play }
import ./people
import ./rooms { february_room }
import ./sessions { Entry }
import ./upkeep

with scenarios

test "a late session is pointed out, and the keeper takes it in by recording the charge again"
    with test_tabs {
  play(() => {
    room = february_room()
    charge = replace_piece(room.crash, 200, february(27, 12), buyer_id: id_of(room.ann))
    _ = log_session(room.ann, february(28, 18), 60)
    _ = log_session(room.bo, february(26, 18), 60, swapped: [room.crash])
    bos = room.bo.open_tab("/log")
    bos.click("Crash")  // He has swapped it twice running, so this unticks it.
    bos.type("Minutes played", "120")
    bos.type("Finished", "2027-02-25T20:00")
    bos.click("Log it")
    expect bos.has_text(css(".toast"), "too late to count toward Crash")
    expect billed(room.ann, charge) == "ann 180 150.00, bo 60 50.00"

    tab = room.keeper.open_tab("/charges")
    expect tab.is_visible("1 late session")
    tab.click("Crash")
    expect rows_of(tab, "Late sessions") == ["Feb 25, 2027, 6:00 PM | bo | 2h"]
    tab.click("Cancel this charge")
    tab.click("Cancel the charge")
    expect tab.has_text(css(".alert"), "Keeper canceled this on Mar 1, 2027")
    expect stats(room.ann.open_tab("/charges/{charge}"))[0] == "$0.00"

    tab.click("Record it again")
    expect rows_of(tab, "Shares") == ["ann | 3h | 50.0% | $100.00", "bo | 3h | 50.0% | $100.00"]
    tab.click("Record and charge")
    expect balances_of(room.bo) == "ann 100.00, bo -100.00"
    expect tab.is_visible("was bought by ann") and not tab.is_visible("Logged too late to count")
  })
}

test "a late session is found though it began before the piece went on, until the charge is canceled" {
  play(() => {
    room = february_room()
    charge = replace_piece(room.crash, 240)
    late = log_session(room.ann, february(1, 1), 720)
    expect room.ann.send(Server.history.session(late)).missed == ["Crash"]
    expect room.ann.send(Server.history.session(room.first_session)).missed.is_empty()
    expect room.bo.send(Server.charges.receipt(charge)).late_uses.map(use => use.minutes) == [60]

    room.keeper.send(Server.cancellations.cancel(charge))
    expect room.bo.send(Server.charges.receipt(charge)).late_uses.is_empty()
    logging = Server.sessions.log(Entry { finished: february(25, 18), minutes: 60 })
    expect room.bo.send(logging).missed.is_empty()
  })
}

test "a drummer who corrects a session into a piece that's been charged for is told so"
    with test_tabs {
  play(() => {
    room = february_room()
    _ = replace_piece(room.crash, 240, february(15, 12))
    tab = room.bo.open_tab("/sessions/{log_session(room.bo, february(25, 18), 60)}")
    tab.type("Finished", "2027-02-14T19:00")
    tab.click("Save")
    expect tab.texts(css(".toast")).any(text => text.contains("too late to count toward Crash"))
  })
}

// The crash's charge is for the time up to noon on February 15.
test "by either form, a drummer is warned just when a charge has missed their session"
    with test_tabs {
  set_time_limit(3m)
  play(() => {
    room = february_room()
    charge = replace_piece(room.crash, 240, february(15, 12))
    for is_correction in [false, true] {
      for (finished, has_own_crash, is_missed) in [
        ("2027-02-15T12:59", false, true),
        ("2027-02-15T13:00", false, false),
        ("2027-02-14T19:00", true, false),
      ] {
        drummer = joined("cy{room.keeper.send(Server.people.list()).size}")
        tab = if is_correction {
          drummer.open_tab("/sessions/{log_session(drummer, february(25, 18), 60)}")
        } else {
          drummer.open_tab("/log")
        }

        tab.type("Finished", finished)
        if has_own_crash { tab.click("Crash") }
        tab.click(if is_correction { "Save" } else { "Log it" })
        late_uses = drummer.send(Server.charges.receipt(charge)).late_uses
        expect late_uses.any(use => use.drummer.id == id_of(drummer)) == is_missed
        expect tab.texts(css(".toast")).any(text => text.contains("too late")) == is_missed
        tab.close()
      }
    }
  })
}

test "nobody is promised a redo of a charge that's final" with test_tabs {
  play(() => {
    room = february_room()
    charge = replace_piece(room.crash, 240)
    crash = room.keeper.send(Server.kit.piece(room.crash)).details
    room.keeper.send(Server.upkeep.retire(room.crash, Seen.of(crash)))
    tab = room.bo.open_tab("/log")
    tab.click("Log it")
    expect tab.has_text(css(".toast"), "too late") and not tab.has_text(css(".toast"), "redo")
    tab.visit("/charges/{charge}")
    expect tab.has_text(css("main"), "its charges are final")
  })
}

test "a receipt offers to take late sessions in just when that would work, or says why not"
    with test_tabs {
  play_billed_room(room => {
    obstacle = each("nothing", "a paid share", "a later charge", "retirement")
    charge = if obstacle == "a paid share" { room.crash_charge } else { room.ride_charge }
    _ = log_session(room.bo, march(7, 18), 60)
    spot_id = room.ann.send(Server.charges.receipt(charge)).spot_id
    details = room.keeper.send(Server.kit.piece(spot_id)).details
    match obstacle {
      "a later charge" => _ = replace_piece(spot_id, 240, march(15, 12))
      "retirement" => room.keeper.send(Server.upkeep.retire(spot_id, Seen.of(details)))
      else => {}
    }

    shown = room.ann.open_tab("/charges/{charge}").screen()
    room.keeper.send(Server.cancellations.cancel(charge)) catch refusal {
      expect shown.contains(refusal.message) and not shown.contains("a keeper can cancel")
      return
    }

    expect shown.contains("a keeper can cancel")
  })
}
