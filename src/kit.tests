import test_tabs { css }
import server/scenarios { anonymous }
import ./account { joined, signed_in }
import ./main { play }

with scenarios

test "everyone in the room sees a piece that the keeper adds" with test_tabs {
  play(() => {
    crash = Details { name: "Crash", model: "Zildjian A", price: 240, installed: Moment.epoch() }
    _ = signed_in("admin").send(Server.kit.add(crash))
    expect joined("ann").open_tab("/").texts(css("li")) == ["Crash"]
    expect anonymous().send(Server.kit.overview()) fails e and e.kind is :signed_out
  })
}
