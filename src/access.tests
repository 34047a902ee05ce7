import calls { Edit, Seen }
import server/access_test { Customer }
import server/scenarios { TestClient, anonymous }
import server/two_worlds
import ../share/gear { Place, SpotName }
import ../share/playing { Note }
import ../share/prices { Currency }
import ./account { UserName, joined, signed_in }
import ./cancellations
import ./charges
import ./helpers {
  add_piece, agreeing, february, id_of, log_session, paying, piece_details, recording,
  replace_piece, saved_entry,
}
import ./kit { Details }
import ./main { play }
import ./marks
import ./paid_shares
import ./payments
import ./people
import ./replacements
import ./reports
import ./sessions { Entry }
import ./upkeep

// This fails if a drummer can see or change what's another's, or use what's only for keepers. It
// finds each export by itself, so list here whatever the whole room is meant to share.
test "each route keeps users apart" with scenarios {
  set_time_limit(5m)
  access_test.run(play_in_used_room, set_up_users, [
    :shared("/_calls/reset/*"),
    :shared("/_calls/kit/*"),
    :shared("/_calls/reports/add"),
    :shared("/_calls/history/*"),
    :shared("/_calls/sessions/swappable"),
    :shared_input("/_calls/sessions/log /_calls/sessions/update", "swapped"),
    :shared("/_calls/marks/open_spots"),
    :shared_input("/_calls/marks/*", "spot_id"),
    :shared("/_calls/corrections/for_piece"),
    :shared("/_calls/charges/*"),
    :shared("/_calls/paid_shares/for_charge"),
    :shared("/_calls/balances/*"),
    :shared("/_calls/plan/lines"),
    :shared("/_calls/payments/list"),
    :shared("/_calls/payments/waiting"),
    :shared_input("/_calls/payments/record", "payer_id"),
    :shared_input("/_calls/payments/record", "payee_id"),
  ])
}

// The test above needs charges, which fix the currency. So it can't choose another, and says so.
test "a keeper can choose any currency for a new room, and nobody else can" with scenarios {
  play(() => {
    (keeper, ann) = (signed_in("admin"), joined("ann"))
    for currency in Currency.all.reversed() {
      choosing =
        Server.upkeep.set_currency(Edit.of(ann.send(Server.account.me()).currency, currency))
      expect ann.send(choosing) fails e and e.kind is :forbidden
      expect anonymous().send(choosing) fails e and e.kind is :signed_out
      _ = keeper.send(choosing)
      expect ann.send(Server.account.me()).currency == currency
    }
  })
}

// The access test lets a `:shared` route send anything. This one plays a scene twice, changing only
// a secret, and fails if any route then sends an outsider something different.
test "only a keeper can tell what a drummer's email address is" with scenarios {
  set_time_limit(5m)
  two_worlds.run(play, worlds => {
    (admin, bo) = (signed_in("admin"), joined("bo"))
    _ = (log_session(admin, february(1, 6), 60), log_session(bo, february(1, 6), 60))
    crash = add_piece("Crash", 240)
    charging = recording(crash, 240)
    _ = worlds.secretly_either(
      owner: admin,
      outsiders: [bo, anonymous()],
      () => admin.post_call(Server.people.invite("Ann", "ann@example.com", :drummer)),
      () => admin.post_call(Server.people.invite("Ann", "amy@example.com", :drummer)),
    )

    // The test can't make these calls up by itself.
    for outsider in [bo, anonymous()] {
      expect outsider.send(charging) fails _
      expect outsider.send(Server.upkeep.add_standard_kit()) fails _
      _ = outsider.post_call(Server.replacements.preview(crash, february(3, 0), 240))
      _ = outsider.post_call(paying(admin, bo, 5))
      expect outsider.send(agreeing(admin)) fails _
    }
  })
}

test "nobody else can tell what a drummer's note says" with scenarios {
  set_time_limit(5m)
  two_worlds.run(play, worlds => {
    (ann, entry) = (joined("ann"), Entry { finished: february(2, 18), minutes: 60 })
    (bo, admin) = (joined("bo"), signed_in("admin"))
    _ = worlds.secretly_either(
      owner: ann,
      outsiders: [bo, admin, anonymous()],
      () => ann.post_call(Server.sessions.log(Entry { ..entry, note: "Flams" })),
      () => ann.post_call(Server.sessions.log(Entry { ..entry, note: "Audition" })),
    )

    // The test can't make these calls up by itself, or can't try every input.
    admin.send(Server.upkeep.add_standard_kit())
    gong = add_piece("Gong", 240)

    _ = log_session(bo, february(1, 6), 60)

    // A correction and a mark give the others a record to look in.
    session = ann.send(Server.marks.for_piece(gong)).sessions[0].session_id
    saved = saved_entry(ann, session)
    _ = ann.send(Server.sessions.update(session, Edit.of(saved, Entry { ..saved, minutes: 30 })))
    for is_marked in [true, false] { ann.send(Server.marks.set(gong, session, is_marked)) }
    for outsider in [bo, admin, anonymous()] {
      name: UserName = outsider.send(Server.account.me()).name catch _ { "Guest" }
      _ = outsider.post_call(Server.upkeep.add_standard_kit())
      _ = outsider.post_call(Server.replacements.preview(gong, february(3, 0), 240))
      _ = outsider.post_call(Server.replacements.net_changes(gong, february(3, 0)))
      _ = outsider.post_call(paying(ann, bo, 5))
      _ = outsider.post_call(agreeing(admin))
      _ = outsider.post_call(Server.account.rename(Edit.of(name, "Flams")))
    }

    // A charge for the session gives the others a receipt to look in.
    _ = replace_piece(gong, 240)
  })
}

// Starts the server with a pedal whose charge has been canceled, so that there's one to redo.
fn play_in_used_room(scene: fn()) {
  play(() => {
    charge = replace_piece(add_piece("Pedal", 90), 90, february(1, 13))
    signed_in("admin").send(Server.cancellations.cancel(charge))
    scene()
  })
}

// All but signing in and out, and resetting a password.
const members_routes =
  "/_calls/* except /_calls/account/sign_in /_calls/reset/* /_calls/session /_calls/sign_out"

// This is called for each of two users, on one server. If the test can't make an export work, it
// prints a line to add here, and a release waits for that.
fn set_up_users(name: Str) -> Customer {
  (user, signed_out, admin) = (joined(name), joined("old-{name}"), signed_in("admin"))
  (leaver, disabled) = (joined("left-{name}", :keeper), joined("off-{name}"))
  _ = (log_session(leaver, february(1, 6), 60), log_session(disabled, february(1, 6), 60))
  _ = admin.send(Server.people.list())  // This is where the test finds an invitation to withdraw.
  admin.send(Server.people.set_disabled(id_of(disabled), true))
  expect signed_out.post("/_calls/sign_out", "").status() == 204
  use_the_room(name, user, leaver)
  use_every_place(admin)
  Customer {
    people: [user],
    staff: [copy admin],  // They may see every user's data.
    staff_only: [
      "/_calls/cancellations/*", "/_calls/people/*", "/_calls/replacements/*", "/_calls/upkeep/*",
      "/_calls/whole_plan/*",
    ],
    refused: [(signed_out, members_routes), (disabled, members_routes)],
    leavers: [(leaver, admin.new_call(Server.people.set_disabled(id_of(leaver), true)))],
  }
}

// Gives the user sessions, a mark, payments, a debtor and a report, so that there's something
// for another to try.
fn use_the_room(name: Str, user: TestClient, debtor: TestClient) {
  keeper = signed_in("admin")
  pedal = keeper.send(Server.kit.overview()).pieces[0].spot_id
  _ = keeper.send(
    Server.replacements.suggestion(pedal, keeper.send(Server.charges.list(none))[0].id)
  )

  // Each user's piece has a day of its own, so that the other's sessions don't count toward it.
  day = if name == access_test.names[0] { 2 } else { 4 }
  details = piece_details(SpotName.of("{name} crash") else panic("that's short enough"), 240)
  crash = keeper.send(Server.upkeep.add(Details { ..details, installed: february(day, 0) }))

  // Twice running makes the swaps a habit.
  note = Note.of("{name} flams") else panic("that's short enough")
  for finished in [february(20, 18), february(21, 18)] {
    _ = user.send(Server.sessions.log(Entry {
      finished,
      minutes: 60,
      swapped: [crash, pedal],
      note,
    }))
  }

  unticked = log_session(user, february(19, 18), 60)
  stool = add_piece(SpotName.of("{name} stool") else panic("that's short enough"), 40)
  user.send(Server.marks.set(stool, unticked, true))

  _ = log_session(debtor, february(day, 18), 60)
  _ = user.send(paying(debtor, user, 4))
  user.send(Server.payments.take_step(user.send(paying(debtor, user, 5)), :reversed))
  user.send(Server.payments.take_step(debtor.send(paying(debtor, user, 6)), :declined))
  user.send(Server.payments.take_step(user.send(paying(user, debtor, 7)), :withdrawn))

  // The test doesn't find out by itself how to withdraw a report.
  user.send(Server.reports.add(crash, crash, "Cracked"))
  broken = user.send(Server.kit.piece(crash)).broken else panic("it was reported")
  user.send(Server.reports.withdraw(crash, Seen.of(broken.reported)))
  charge = replace_piece(crash, 240, february(day, 23), buyer_id: id_of(user))
  user.send(Server.paid_shares.mark_unpaid(charge, id_of(debtor)))
  user.send(Server.reports.add(crash, charge, "Cracked"))
}

// The test can't do this by itself, since it would give each piece the same name.
fn use_every_place(keeper: TestClient) {
  for place in Place.all {
    details = Details { ..piece_details("Spare", 20), place }
    keeper.send(Server.upkeep.retire(keeper.send(Server.upkeep.add(details)), Seen.of(details)))
  }
}
