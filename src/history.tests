import test_tabs { becomes_true, css }
import server/scenarios
import ./account { joined }
import ./helpers { february, log_session, march, rows_of }
import ./main { play }
import ./rooms { february_room }

with scenarios

test "the log has everyone's sessions, newest first" with test_tabs {
  play(() => {
    tab = february_room().ann.open_tab("/")
    tab.click("Sessions")
    expect rows_of(tab, "Sessions") == [
      "Feb 20, 2027, 6:00 PM to 7:00 PM | ann | 1h",
      "Feb 10, 2027, 6:00 PM to 8:00 PM | bo | 2h | Crash",
      "Feb 3, 2027, 6:00 PM to 7:00 PM | bo | 1h",
      "Feb 2, 2027, 6:00 PM to 8:00 PM | ann | 2h",
      "Feb 1, 2027, 8:00 AM to 12:00 PM | bo | 4h",
    ]
  })
}

test "the log can be narrowed to a drummer and sorted" with test_tabs {
  play(() => {
    bo = february_room().bo
    tab = bo.open_tab("/sessions?filter=drummer:{bo.send(Server.account.me()).id}")
    tab.click("Played")
    expect tab.texts(css("td.card-top")) == ["1h", "2h", "4h"]
  })
}

test "the chart has each week's hours, and each drummer's part of them" with test_tabs {
  play(() => {
    room = february_room()
    _ = (log_session(room.ann, february(28, 23), 90), log_session(room.ann, march(1, 7), 30))
    tab = room.ann.open_tab("/sessions")
    expect tab.texts(css(".weeks li:has(.total) small"))
      == ["Feb 1", "Feb 8", "Feb 15", "Feb 22", "Mar 1"]
    expect tab.texts(css(".weeks .total")) == ["7h", "2h", "1h", "1h 30m", "30m"]
    expect tab.attribute(css(".weeks li:nth-child(8) .bar"), "style") == "height: 100%;"
    expect tab.attribute(css(".weeks li:nth-child(8) .color-2"), "aria-label") == "bo 5h"
  })
}

test "a keyboard can find out each drummer's hours in a week" with test_tabs {
  play(() => {
    tab = february_room().ann.open_tab("/sessions")
    tab.press_in(css("main header a"), "tab")
    expect becomes_true(2s, () => tab.is_visible("ann 2h, bo 5h"))
  })
}

test "the chart goes back twelve weeks, and a bar is as high as its hours" with test_tabs {
  play(() => {
    room = february_room()
    first_monday = march(1, 0) - 24h * 77
    _ = (log_session(room.ann, first_monday, 105), log_session(room.bo, first_monday - 1h, 60))
    tab = room.ann.open_tab("/sessions")
    expect tab.texts(css(".weeks li:first-child :is(.total, small)")) == ["1h 45m", "Dec 14"]
    expect tab.attribute(css(".weeks li:first-child .bar"), "style") == "height: 25%;"
    expect tab.attribute(css(".weeks li:first-child .part"), "style") == "height: 100%;"
  })
}

test "a room where nobody has played says so" with test_tabs {
  play(() => {
    expect joined("ann").open_tab("/sessions").is_visible("Nobody has logged a session yet.")
  })
}

test "a search finds a note only for its writer" {
  play(() => {
    room = february_room()
    _ = room.ann.send(Server.sessions.log(Entry {
      finished: february(25, 18),
      minutes: 60,
      note: "Audition piece",
    }))

    searching = Server.history.list(Query { search: "audition" })
    expect room.ann.send(searching).total == 1 and room.keeper.send(searching).total == 0
    expect room.keeper.send(Server.history.list(Query { search: "bo crash" })).total == 1
    expect room.ann.send(Server.history.list(Query { search: "PIÈCE" })).total == 1
  })
}

test "the second page starts where the first one ends" {
  play(() => {
    ann = joined("ann")
    for day in 1..=27 { _ = log_session(ann, february(day, 18), 60) }
    second = ann.send(Server.history.list(Query { page: 2, page_size: 25 }))
    expect second.total == 27
    expect second.rows.map(row => row.entry.finished) == [february(2, 19), february(1, 19)]
  })
}
