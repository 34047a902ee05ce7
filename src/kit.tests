import test_tabs { css }
import server/scenarios { anonymous }
import ./account { joined }
import ./helpers { add_piece }
import ./main { play }

with scenarios

test "everyone in the room sees a piece that the keeper adds" with test_tabs {
  play(() => {
    _ = add_piece("Crash", 240)
    expect joined("ann").open_tab("/").texts(css("li")) == ["Crash"]
    expect anonymous().send(Server.kit.overview()) fails e and e.kind is :signed_out
  })
}
