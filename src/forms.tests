// What's entered in a form has to come back whole, after Back or a reload.
import calls { Edit }
import test_tabs { BrowserTab, wait }
import server/scenarios { stored_rows }
import ./account { sign_in_by_form }
import ./helpers { id_of, log_session, march, rows_of, saved_entry }
import ./history
import ./kit { Details }
import ./main { play }
import ./rooms { UnbilledRoom, unbilled_room }
import ./sessions { Entry }
import ./upkeep

with scenarios

// A scene only jumps over a wait that's longer than that.
fn wait_ten_minutes() { scenarios.wait(10m + 1s, jumps: 2) }

fn values(tab: BrowserTab, labels: [Str]) -> List<Text> { labels.map(label => tab.value(label)) }

const replacement_fields: [Str] = [
  "Price paid (USD)",
  "Bought by",
  "When the new one went on",
  "Make and model of the new one",
]

test "a replacement's form keeps its date, and so charges for the right hours" with test_tabs {
  set_time_limit(3m)
  play(() => {
    room = unbilled_room()
    later = log_session(room.bo, march(12, 12), 300)
    tab = room.keeper.open_tab("/kit/{room.crash}")
    tab.click("Record replacement")
    entered: List<Text> = ["199.00", id_of(room.ann), "2027-03-10T12:00", "B"]
    for i, label in replacement_fields { tab.type(label, entered[i]) }
    tab.click("Sessions")
    wait_ten_minutes()
    tab.back()
    expect values(tab, replacement_fields) == entered
    wait_ten_minutes()
    tab.reload()
    expect values(tab, replacement_fields) == entered

    tab.click("Record and charge")
    expect rows_of(tab, "Shares")
      == ["ann | 3h | 60.0% | $119.40", "bo | 1h | 20.0% | $39.80", "cy | 1h | 20.0% | $39.80"]
    expect not room.bo.send(Server.history.session(later)).row.is_frozen
    tab.visit("/kit/{room.crash}/replace")
    expect tab.value("When the new one went on") == "2027-03-20T09:20"
  })
}

test "a session's form keeps its length, ticks, date and note, for that drummer alone"
    with test_tabs {
  set_time_limit(3m)
  play(() => {
    tab = unbilled_room().ann.open_tab("/log")
    fields: [Str] = ["Minutes played", "Finished", "Note to self"]
    tab.click("2h")
    tab.click("Crash")
    tab.reload()
    expect tab.value("Minutes played") == "120" and tab.is_checked("Crash")
    tab.type("Finished", "2027-03-18T20:00")
    tab.type("Note to self", "Flams")
    wait_ten_minutes()
    tab.reload()
    expect values(tab, fields) == ["120", "2027-03-18T20:00", "Flams"] and tab.is_checked("Crash")

    tab.click("Sign out")
    sign_in_by_form(tab, "bo", "a-password")
    tab.visit("/log")
    expect values(tab, fields) == ["60", "2027-03-20T09:10", ""] and not tab.is_checked("Crash")
    expect not tab.screen().contains("Flams")
  })
}

test "a new piece's form keeps its name and date" with test_tabs {
  play(() => {
    tab = unbilled_room().keeper.open_tab("/new-piece")
    tab.type("Name", "Pedal")
    tab.type("Installed", "2027-03-01T12:00")
    wait_ten_minutes()
    tab.reload()
    expect values(tab, ["Name", "Installed"]) == ["Pedal", "2027-03-01T12:00"]
  })
}

// Ann has begun a session at 9:00, with a note and no date.
fn begin_session(room: UnbilledRoom) -> BrowserTab {
  tab = room.ann.open_tab("/sessions")
  tab.click("Log a session")
  tab.type("Note to self", "Flams")
  tab
}

const session_fields: [Str] = ["Finished", "Note to self"]

test "a link opens a new form, which offers to continue the old one" with test_tabs {
  play(() => {
    tab = begin_session(unbilled_room())
    tab.click("Sessions")
    wait_ten_minutes()
    tab.click("Log a session")
    expect values(tab, session_fields) == ["2027-03-20T09:10", ""]
    is_continued = each(true, false)
    if is_continued { tab.click("Continue here") }
    tab.type("Note to self", "Rolls")
    wait_ten_minutes()
    tab.reload()
    expect values(tab, session_fields)
      == [if is_continued { "2027-03-20T09:00" } else { "2027-03-20T09:10" }, "Rolls"]
  })
}

test "going back past a new form brings back the old one" with test_tabs {
  play(() => {
    tab = begin_session(unbilled_room())
    tab.click("Sessions")
    wait_ten_minutes()
    tab.click("Log a session")
    for _ in 0..2 { tab.back() }
    expect values(tab, session_fields) == ["2027-03-20T09:00", "Flams"]
  })
}

test "nothing is left of a form once it's saved, canceled or discarded, or its drummer signs out"
    with test_tabs {
  set_time_limit(3m)
  play(() => {
    tab = begin_session(unbilled_room())
    wait_ten_minutes()
    tab.reload()
    button = each("Log it", "Cancel", "Discard", "Sign out")
    tab.click(button)
    if button == "Sign out" { sign_in_by_form(tab, "ann", "a-password") }
    if button != "Discard" { tab.visit("/log") }
    expect values(tab, session_fields) == ["2027-03-20T09:10", ""]
    expect not tab.screen().contains("Flams")
  })
}

test "a draft that's left waiting doesn't hold back the date of later forms" with test_tabs {
  set_time_limit(3m)
  play(() => {
    tab = begin_session(unbilled_room())
    tab.click("Sessions")
    wait_ten_minutes()
    tab.click("Log a session")
    tab.click("2h")
    tab.click("Log it")
    wait_ten_minutes()
    tab.visit("/log")
    expect values(tab, session_fields) == ["2027-03-20T09:20", ""]
  })
}

test "two tabs each get back their own entries" with test_tabs {
  play(() => {
    room = unbilled_room()
    first = begin_session(room)
    wait_ten_minutes()
    second = room.ann.open_tab("/log")
    second.type("Note to self", "Rolls")
    wait_ten_minutes()
    for tab in [first, second] { tab.reload() }
    expect values(first, session_fields) == ["2027-03-20T09:00", "Flams"]
    expect values(second, session_fields) == ["2027-03-20T09:10", "Rolls"]
  })
}

test "a form that was saved doesn't come back, though the reply was lost" with test_tabs {
  play(() => {
    tab = begin_session(unbilled_room())
    tab.set_network(:lost_reply(1))
    tab.click("Log it")
    tab.reload()
    wait(1m)
    expect tab.value("Note to self") == "" and stored_rows("sessions").size == 4
  })
}

// ## Any form, with any entries

type Form = replace | log | add_piece | edit_session | edit_piece

// A way to enter something. `press` is a button, and the field that it fills in.
type Entering =
  | typing(label: Text, text: Text)
  | tick(label: Text)
  | press(button: Text, label: Text)

fn ways_to_fill(form: Form, room: UnbilledRoom) -> List<Entering> {
  match form {
    :replace => [
      :typing("Price paid (USD)", "199.00"),
      :typing("Bought by", id_of(room.bo)),
      :typing("When the new one went on", "2027-03-10T12:00"),
      :typing("Make and model of the new one", "B"),
    ]
    :log | :edit_session => [
      :press("2h", "Minutes played"),
      :typing("Minutes played", "9000"),
      :typing("Finished", "2027-03-18T20:00"),
      :tick("Crash"),
      :typing("Note to self", "Flams"),
    ]
    :add_piece | :edit_piece => [
      :typing("Name", "Pedal"),
      :typing("Place in the drawing", "china"),
      :typing("Make and model", "B"),
      :typing("Price of a new one (USD)", "12.50"),
      :typing("Installed", "2027-02-20T12:00"),
    ]
  }
}

fn shown_by(tab: BrowserTab, way: Entering) -> Text {
  match way {
    :typing(label, _) | :press(_, label) => tab.value(label)
    :tick(label) => "{tab.is_checked(label)}"
  }
}

// Has another device change what each form would start with: the keeper's latest session, which
// makes their habit, and the crash.
fn change_defaults(room: UnbilledRoom, session_id: Str) {
  entry = saved_entry(room.keeper, session_id)
  longer = Entry { ..entry, minutes: entry.minutes + 5 }
  _ = room.keeper.send(Server.sessions.update(session_id, Edit.of(entry, longer)))
  crash = room.keeper.send(Server.kit.piece(room.crash)).details
  dearer = Details { ..crash, price: crash.price + 1 }
  _ = room.keeper.send(Server.upkeep.update(room.crash, Edit.of(crash, dearer)))
}

type Absence = none_at_all | ten_minutes | defaults_change
data Visit { entries: [u8; 2], absence: Absence, is_by_back: Bool }

// On each visit the keeper enters a little more, and then leaves and comes back.
fn check_visits(form: Form, visits: [Visit]) {
  play(() => {
    room = unbilled_room()
    _ = log_session(room.keeper, march(5, 18), 45)
    session_id = log_session(room.keeper, march(6, 18), 45)
    tab = room.keeper.open_tab(match form {
      :replace => "/kit/{room.crash}/replace"
      :log => "/log"
      :add_piece => "/new-piece"
      :edit_session => "/sessions/{session_id}"
      :edit_piece => "/kit/{room.crash}/edit"
    })

    ways = ways_to_fill(form, room)
    var entered = List<Entering>()
    for visit in visits {
      for which in visit.entries {
        way = ways[Int(which) % ways.size]
        match way {
          :typing(label, text) => tab.type(label, text)
          :tick(label) | :press(label, _) => tab.click(label)
        }

        entered.push(way)
      }

      as_left = entered.map(way => shown_by(tab, way))
      if visit.is_by_back { tab.click("Charges") }
      if visit.absence is :defaults_change { change_defaults(room, session_id) }
      if visit.absence is :ten_minutes { wait_ten_minutes() } else { wait(2s) }
      if visit.is_by_back { tab.back() } else { tab.reload() }
      wait(2s)
      expect entered.map(way => shown_by(tab, way)) == as_left
    }
  })
}

test "a form comes back with all that was entered" (form: Form, visits: [Visit; 3]) with test_tabs {
  set_time_limit(5m)
  check_visits(form, visits)
}

test "each form does so, though the time and what it starts with have both moved on"
    with test_tabs {
  set_time_limit(5m)
  is_by_back = each(false, true)
  check_visits(Form.all[each(0..5)], [
    Visit { entries: [0, 3], absence: :defaults_change, is_by_back },
    Visit { entries: [2, 4], absence: :ten_minutes, is_by_back },
  ])
}
