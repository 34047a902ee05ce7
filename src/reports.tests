import test_tabs { css }
import server/scenarios { TestClient, move_clock, stored_rows }
import ./cancellations
import ./helpers { billed, february, march, piece_details, replace_piece, reporting, rows_of }
import ./kit
import ./main { play }
import ./rooms { FebruaryRoom, february_room, one_piece_room }
import ./upkeep

with scenarios

fn report_crash(reporter: TestClient, room: FebruaryRoom) { reporter.send(reporting(room.crash)) }

test "the shares are the same whoever reports the break" {
  play(() => {
    room = february_room()
    reporter = each("ann", "bo", "keeper")
    report_crash(
      if reporter == "ann" {
        copy room.ann
      } else if reporter == "bo" {
        copy room.bo
      } else {
        copy room.keeper
      },
      room,
    )
    expect billed(room.ann, replace_piece(room.crash, 0.1)) == "ann 180 0.08, bo 60 0.02"
  })
}

test "a piece has one report, which only its reporter or a keeper can withdraw" {
  play(() => {
    room = february_room()
    for withdrawer in [copy room.ann, copy room.keeper] {
      report_crash(room.ann, room)
      expect report_crash(room.bo, room) fails e and e.message == "ann has already reported that."
      broken = room.bo.send(Server.kit.piece(room.crash)).broken else panic("it was reported")
      withdrawing = Server.reports.withdraw(room.crash, Seen.of(broken.reported))
      expect room.bo.send(withdrawing) fails e and e.kind is :forbidden
      withdrawer.send(withdrawing)
    }
  })
}

test "a report goes with its piece, and a late one isn't put on the new piece" {
  play(() => {
    room = february_room()
    report_crash(room.ann, room)
    room.bo.send(reporting(room.snare))
    late = reporting(room.crash)
    _ = replace_piece(room.crash, 240)
    room.keeper.send(Server.upkeep.retire(room.snare, Seen.of(piece_details("Snare head", 20))))
    expect room.bo.send(late) fails e
      and e.message
        == "The piece that this form opened for has already been replaced, so it records nothing."
    expect stored_rows("reports").is_empty()
  })
}

test "a report on a new piece isn't left on the old one when that's put back" {
  play(() => {
    room = february_room()
    charge = replace_piece(room.crash, 240, february(15, 12))
    room.ann.send(reporting(room.crash))
    room.keeper.send(Server.cancellations.cancel(charge))
    expect room.ann.send(Server.kit.piece(room.crash)).broken is none
  })
}

test "a drummer reports a break, and the keeper goes from its notice to the charge" with test_tabs {
  play(() => {
    room = february_room()
    bos = room.bo.open_tab("/kit/{room.crash}")
    bos.click("Report a break")
    bos.type("What happened", "Cracked at the edge")
    bos.click("Report it")
    expect bos.is_visible("Withdraw the report") and not bos.is_visible("Report a break")
    expect not room.ann.open_tab("/kit/{room.crash}").is_visible("Withdraw the report")

    tab = room.keeper.open_tab("/")
    expect tab.texts(css(".break p"))
      == ["Broken: Crash. bo reported it on Mar 1, 2027: “Cracked at the edge”"]
    expect tab.count(css("[aria-label^=Crash] .warning-sign")) == 1
      and tab.count(css(".warning-sign")) == 1
    tab.click("Record replacement")
    tab.click("Record and charge")
    expect tab.is_visible(
      "Recorded by Keeper. bo reported the break, and pays nothing extra for that."
    )
  })
}

test "correcting a charge's price loses neither piece's report" with test_tabs {
  play(() => {
    room = one_piece_room()
    room.ann.send(reporting(room.crash, "edge crack"))
    charge = replace_piece(room.crash, 240, march(10, 12))
    move_clock(24h)
    room.bo.send(reporting(room.crash, "keyhole"))
    move_clock(24h)
    room.keeper.send(Server.cancellations.cancel(charge))
    expect room.bo.open_tab("/").texts(css(".break p"))
      == ["Broken: Crash. ann reported it on Mar 20, 2027: “edge crack”"]

    is_from_receipt = each(true, false)
    tab = room.keeper.open_tab(
      if is_from_receipt { "/charges/{charge}" } else { "/kit/{room.crash}" }
    )
    tab.click(if is_from_receipt { "Record it again" } else { "Record replacement" })
    tab.type("Price paid (USD)", "200")
    tab.click("Record and charge")
    expect tab.has_text(css("main"), "ann reported the break")
    expect rows_of(tab, "Shares") == ["ann | 3h | 75.0% | $150.00", "bo | 1h | 25.0% | $50.00"]

    notices = room.ann.open_tab("/").texts(css(".break p"))
    if is_from_receipt {
      expect notices == ["Broken: Crash. bo reported it on Mar 21, 2027: “keyhole”"]
    } else {
      expect notices.is_empty()
    }
  })
}
