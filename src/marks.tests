import test_tabs
import server/scenarios
import ./helpers { add_march_piece, march, march_room, replace_piece, rows_of }
import ./main { play }

with scenarios

test "a drummer with frozen sessions needn't pay for a pedal that's dated back" with test_tabs {
  play(() => {
    room = march_room()
    _ = replace_piece(room.crash, 240, march(10, 12))
    tab = room.ann.open_tab("/kit/{add_march_piece("Pedal", 120)}")
    expect rows_of(tab, "Shares") == ["ann | 3h | 75.0% | $90.00", "bo | 1h | 25.0% | $30.00"]
    tab.click("Mark all")
    expect rows_of(tab, "Shares") == ["bo | 1h | 100.0% | $120.00"]
  })
}
