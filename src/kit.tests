import test_tabs { css }
import server/scenarios { anonymous }
import ./account { joined, signed_in }
import ./helpers { replace_piece, rows_of, stats }
import ./main { play }
import ./rooms { february_room }

with scenarios

test "each drummer sees the share that they're building up on each piece" with test_tabs {
  play(() => {
    room = february_room()
    tab = room.ann.open_tab("/")
    expect rows_of(tab, "Pieces")
      == ["Crash | 4h | 3h | $240.00 | $180.00", "Snare head | 6h | 3h | $20.00 | $10.00"]
    expect stats(tab)[0] == "$190.00"
    expect tab.texts(css(".totals li span")) == ["ann", "$190.00", "bo", "$70.00"]
    expect tab.count(css(`.stake-bar[aria-label="ann 3h, bo 1h"] [style*="75%"]`)) == 1

    expect rows_of(room.bo.open_tab("/"), "Pieces")
      == ["Crash | 4h | 1h | $240.00 | $60.00", "Snare head | 6h | 3h | $20.00 | $10.00"]
    expect stats(room.keeper.open_tab("/"))[0] == "$0.00"
  })
}

test "the drawing has the viewer's share of each piece, and an arc for each drummer"
    with test_tabs {
  play(() => {
    tab = february_room().bo.open_tab("/")
    expect tab.texts(css(".kit text")) == ["Crash", "$60.00", "Snare head", "$10.00"]
    expect tab.count(css(".kit .arc")) == 4
    (anns, bos) = (css("[aria-label^=Crash] .color-1"), css("[aria-label^=Crash] .color-2"))
    expect tab.attribute(anns, "stroke-dasharray") == "75.0 100"
    expect tab.attribute(bos, "stroke-dasharray") == "25.0 100"
    expect tab.attribute(bos, "stroke-dashoffset") == "-75.0"
    expect tab.texts(css(".totals .color-2")) == ["bo"]
  })
}

test "a keeper sets up an empty room, and a drummer who is waiting sees the kit arrive"
    with test_tabs {
  play(() => {
    tab = joined("ann").open_tab("/")
    expect tab.is_visible("There's no kit here yet") and not tab.is_visible("Set up a standard kit")
    signed_in("admin").open_tab("/").click("Set up a standard kit")
    expect test_tabs.becomes_true(10s, () => tab.is_visible("Nobody has played this gear yet."))
    expect rows_of(tab, "Pieces")[0] == "Hi-hats | 0h | 0h | $300.00 | $0.00"
  })
}

test "a piece's screen has everyone's hours and share" with test_tabs {
  play(() => {
    tab = february_room().bo.open_tab("/")
    tab.click("Crash, your share $60.00")
    expect stats(tab) == ["$60.00", "4h", "$240.00"] and tab.is_visible("1h by you")
    expect rows_of(tab, "Shares") == ["ann | 3h | 75.0% | $180.00", "bo | 1h | 25.0% | $60.00"]
    expect not tab.is_visible("More")
  })
}

test "a stranger sees nothing of the kit" {
  play(() => {
    expect anonymous().send(Server.kit.overview()) fails e and e.kind is :signed_out
  })
}

test "every share can be read on a phone without scrolling sideways" with test_tabs {
  play(() => {
    room = february_room()
    tab = room.ann.open_tab("/kit/{room.crash}")
    tab.resize(360, 800)
    expect tab.bounding_boxes(css("td strong")).all(box => box.x + box.width <= 360.0)
  })
}

test "on every screen, whatever has a tooltip can be reached by Tab" with scenarios, test_tabs {
  set_time_limit(2m)
  play(() => {
    room = february_room()
    charge = replace_piece(room.snare, 20)
    tab = room.keeper.open_tab("/")
    paths: List<Text> = [
      "/",
      "/kit/{room.crash}",
      "/kit/{room.crash}/edit",
      "/kit/{room.crash}/replace",
      "/new-piece",
      "/log",
      "/sessions",
      "/sessions/{room.first_session}",
      "/charges",
      "/charges/{charge}",
      "/room",
      "/account",
    ]
    for path in paths {
      tab.visit(path)
      expect tab.count(css("[data-tip]:not(a[href], button, [tabindex='0'])")) == 0
    }
  })
}
