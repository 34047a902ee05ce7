import calls { Edit, Seen }
import test_tabs { css }
import server/scenarios { TestClient }
import ./helpers { march, march_room, rows_of }
import ./history
import ./main { play }
import ./reports
import ./sessions { Entry }

with scenarios

fn correct(drummer: TestClient, id: Str, change: fn(Entry) -> Entry) {
  entry = drummer.send(Server.history.session(id)).row.entry
  _ = drummer.send(Server.sessions.update(id, Edit.of(entry, change(entry))))
}

fn delete(drummer: TestClient, id: Str) {
  entry = drummer.send(Server.history.session(id)).row.entry
  drummer.send(Server.sessions.delete(id, Seen.of(entry)))
}

test "everyone can see why a drummer's share of a broken crash has fallen" with test_tabs {
  play(() => {
    room = march_room()
    room.bo.send(Server.reports.add(room.crash, Seen.of(march(1, 12)), ""))
    delete(room.ann, room.anns[0])
    correct(room.ann, room.anns[1], entry => Entry { ..entry, minutes: 30 })

    tab = room.bo.open_tab("/kit/{room.crash}")
    expect rows_of(tab, "Shares") == ["ann | 1h 30m | 60.0% | $144.00", "bo | 1h | 40.0% | $96.00"]
    expect tab.texts(css("summary strong")) == ["−90 minutes"]
  })
}
