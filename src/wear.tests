import ../share/playing { Length }

const crash = Life { spot_id: "crash", installed: 100, removed: 200 }

fn session(start: u8, minutes: Length, swapped: List<Text> = []) -> Session {
  Session { drummer_id: "ann", start, minutes, swapped }
}

test "only the part of a session inside a piece's life counts" {
  expect minutes_on(session(40, 60), crash) == 0
  expect minutes_on(session(41, 60), crash) == 1
  expect minutes_on(session(120, 60), crash) == 60
  expect minutes_on(session(199, 60), crash) == 1
  expect minutes_on(session(200, 60), crash) == 0
  expect minutes_on(session(0, 720), crash) == 100
}

test "a swap covers only the spot that was ticked" {
  expect minutes_on(session(120, 60, swapped: ["ride", "crash"]), crash) == 0
  expect minutes_on(session(120, 60, swapped: ["ride"]), crash) == 60
}

test "a session that doesn't count isn't listed" {
  sessions: List<(Text, Session)> = [("1", session(40, 60)), ("2", session(190, 60))]
  expect uses(sessions, crash) == [Use { session_id: "2", drummer_id: "ann", minutes: 10 }]
}

test "it agrees with counting one minute at a time" (
  start: u8,
  minutes: Length,
  installed: u8,
  removed: u8,
) {
  var counted = 0
  for minute in Int(installed)..Int(removed) {
    if start <= minute < Int(start) + minutes { counted += 1 }
  }

  expect minutes_on(session(start, minutes), Life { ..crash, installed, removed }) == counted
}
