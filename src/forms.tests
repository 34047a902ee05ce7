// What's entered in a form has to come back whole, after Back or a reload.
import test_tabs { BrowserTab, wait }
import server/scenarios
import ./account { sign_in_by_form }
import ./helpers { id_of, log_session, march, rows_of, unbilled_room }
import ./history
import ./main { play }

with scenarios

fn values(tab: BrowserTab, labels: [Str]) -> List<Text> { labels.map(label => tab.value(label)) }

const replacement_fields: [Str] = [
  "Price paid (USD)",
  "Bought by",
  "When the new one went on",
  "Make and model of the new one",
]

test "a replacement's form keeps its date, and so charges for the right hours" with test_tabs {
  play(() => {
    room = unbilled_room()
    later = log_session(room.bo, march(12, 12), 300)
    tab = room.keeper.open_tab("/kit/{room.crash}")
    tab.click("Record replacement")
    entered: List<Text> = ["199.00", id_of(room.ann), "2027-03-10T12:00", "B"]
    for i, label in replacement_fields { tab.type(label, entered[i]) }
    tab.click("Sessions")
    wait(10m)
    tab.back()
    expect values(tab, replacement_fields) == entered
    wait(10m)
    tab.reload()
    expect values(tab, replacement_fields) == entered

    tab.click("Record and charge")
    expect rows_of(tab, "Shares")
      == ["ann | 3h | 60.0% | $119.40", "bo | 1h | 20.0% | $39.80", "cy | 1h | 20.0% | $39.80"]
    expect not room.bo.send(Server.history.session(later)).row.is_frozen
    tab.visit("/kit/{room.crash}/replace")
    expect tab.value("When the new one went on") == "2027-03-20T09:20"
  })
}

test "a session's form keeps its length, ticks, date and note, for that drummer alone"
    with test_tabs {
  play(() => {
    tab = unbilled_room().ann.open_tab("/log")
    fields: [Str] = ["Minutes played", "Finished", "Note to self"]
    tab.click("2h")
    tab.click("Crash")
    tab.reload()
    expect tab.value("Minutes played") == "120" and tab.is_checked("Crash")
    tab.type("Finished", "2027-03-18T20:00")
    tab.type("Note to self", "Flams")
    wait(10m)
    tab.reload()
    expect values(tab, fields) == ["120", "2027-03-18T20:00", "Flams"] and tab.is_checked("Crash")

    tab.click("Sign out")
    sign_in_by_form(tab, "bo", "a-password")
    tab.visit("/log")
    expect values(tab, fields) == ["60", "2027-03-20T09:10", ""] and not tab.is_checked("Crash")
    expect not tab.screen().contains("Flams")
  })
}

test "a new piece's form keeps its name and date" with test_tabs {
  play(() => {
    tab = unbilled_room().keeper.open_tab("/new-piece")
    tab.type("Name", "Pedal")
    tab.type("Installed", "2027-03-01T12:00")
    wait(10m)
    tab.reload()
    expect values(tab, ["Name", "Installed"]) == ["Pedal", "2027-03-01T12:00"]
  })
}
