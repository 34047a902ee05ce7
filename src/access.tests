import calls { Seen }
import server/access_test { Customer }
import server/scenarios { TestClient, anonymous }
import server/two_worlds
import ../share/gear { SpotName }
import ../share/playing { Note }
import ./account { joined, signed_in }
import ./helpers { february, id_of, log_session, piece_details, replace_piece }
import ./kit { Details }
import ./main { play }
import ./payments
import ./people { invited }
import ./reports
import ./sessions { Entry }
import ./upkeep

// This fails if a drummer can see or change what's another's, or use what's only for keepers. It
// finds each export by itself, so list here whatever the whole room is meant to share.
test "each route keeps users apart" with scenarios {
  set_time_limit(5m)
  access_test.run(play, set_up_users, [
    :shared("/_calls/account/join"),
    :shared("/_calls/reset/*"),
    :shared("/_calls/kit/*"),
    :shared("/_calls/reports/add"),
    :shared("/_calls/history/*"),
    :shared("/_calls/sessions/swappable"),
    :shared_input("/_calls/sessions/log /_calls/sessions/update", "swapped"),
    :shared("/_calls/charges/*"),
    :shared("/_calls/payments/for_charge"),
    :shared("/_calls/payments/outstanding"),
  ])
}

// The test above lets a `:shared` route send anything. This one plays a scene twice, changing only
// a secret, and fails if any route then sends an outsider something different.
test "only a keeper can tell what a drummer's email address is" with scenarios {
  set_time_limit(5m)
  two_worlds.run(play, worlds => {
    (admin, (bo, _)) = (signed_in("admin"), invited("bo"))
    _ = worlds.secretly_either(
      owner: admin,
      outsiders: [bo, anonymous()],
      () => admin.post_call(Server.people.invite("Ann", "ann@example.com", :drummer)),
      () => admin.post_call(Server.people.invite("Ann", "amy@example.com", :drummer)),
    )
  })
}

test "nobody else can tell what a drummer's note says" with scenarios {
  set_time_limit(5m)
  two_worlds.run(play, worlds => {
    (ann, entry) = (joined("ann"), Entry { finished: february(2, 18), minutes: 60 })
    _ = worlds.secretly_either(
      owner: ann,
      outsiders: [joined("bo"), signed_in("admin"), anonymous()],
      () => ann.post_call(Server.sessions.log(Entry { ..entry, note: "Flams" })),
      () => ann.post_call(Server.sessions.log(Entry { ..entry, note: "Audition" })),
    )
  })
}

// This is called for each of two users, on one server. If the test can't make an export work, it
// prints a line to add here, and a release waits for that.
fn set_up_users(name: Str) -> Customer {
  (user, signed_out, admin) = (joined(name), joined("old-{name}"), signed_in("admin"))
  (leaver, leaver_id) = invited("left-{name}")
  _ = log_session(leaver, february(1, 6), 60)
  use_the_room(name, user, signed_out)
  expect signed_out.post("/_calls/sign_out", "").status() == 204
  Customer {
    people: [user],
    staff: [copy admin],  // They may see every user's data.
    staff_only: [
      "/_calls/corrections/*", "/_calls/people/*", "/_calls/replacements/*", "/_calls/upkeep/*",
    ],
    refused: [(signed_out, "/_calls/account/me")],
    leavers: [(leaver, admin.new_call(Server.people.set_disabled(leaver_id, true)))],
  }
}

// Gives the user a session, a payment and a report, so that there's something for another to try.
fn use_the_room(name: Str, user: TestClient, debtor: TestClient) {
  // Each user's piece has a day of its own, so that the other's sessions don't count toward it.
  day = if name == access_test.names[0] { 2 } else { 4 }
  details = piece_details(SpotName.of("{name} crash") else panic("that's short enough"), 240)
  crash =
    signed_in("admin").send(Server.upkeep.add(Details { ..details, installed: february(day, 0) }))
  note = Note.of("{name} flams") else panic("that's short enough")
  _ = user.send(Server.sessions.log(Entry {
    finished: february(20, 18),
    minutes: 60,
    swapped: [crash],
    note,
  }))

  _ = log_session(debtor, february(day, 18), 60)
  charge = replace_piece(crash, 240, february(day, 23), buyer_id: id_of(user))
  user.send(Server.payments.set_paid(id_of(debtor), [charge], true))
  user.send(Server.reports.add(crash, Seen.of(february(day, 23)), "Cracked"))
}
