import calls { Edit }
import test_tabs { css, open_tab }
import unicode
import server/scenarios { Reply, TestClient, anonymous, checkpoint }
import ../share/gear { SpotName }
import ./account { joined, mailed_code, sign_in_by_form, signed_in }
import ./earlier { play_disguised_room }
import ./helpers {
  add_piece, agreeing, balances_of, id_of, log_session, march, paying, piece_details, replace_piece,
  rows_of,
}
import ./kit { Details }
import ./main { play }
import ./payments
import ./people
import ./reset
import ./rooms { billed_room, unbilled_room }
import ./upkeep

test "a keeper invites another, demotes them, and disables them" with scenarios, test_tabs {
  play(() => {
    (office, since) = (signed_in("admin").open_tab("/"), checkpoint())
    office.click("Room")
    office.type("Their name", "ann")
    office.type("Their email", "ann@example.com")
    office.type("Their role", "keeper")
    office.click("Invite")
    expect office.texts(css("tbody td")).has("Invited")
    anonymous().send(Server.reset.set_password(mailed_code("ann", since), "a-password"))

    ann = signed_in("ann")
    expect ann.send(Server.people.list()).size == 2
    office.click("Change ann")
    office.click("Make a drummer")
    expect ann.send(Server.people.list()) fails e and e.kind is :forbidden
    office.click("Change ann")
    office.click("Disable")
    expect ann.send(Server.people.list()) fails e and e.kind is :signed_out
  })
}

test "an invitation that's withdrawn leaves no account, and frees its name"
    with scenarios, test_tabs {
  play(() => {
    (room, since) = (unbilled_room(), checkpoint())
    room.keeper.send(Server.people.invite("Di", "di@example.com", :drummer))
    (code, office) = (mailed_code("di", since), room.keeper.open_tab("/room"))
    office.click("Change Di")
    office.click("Withdraw the invitation")
    expect rows_of(office, "People") == [
      "ann | ann@example.com | Drummer",
      "bo | bo@example.com | Drummer",
      "cy | cy@example.com | Drummer",
      "Keeper | admin@example.com | Keeper",
    ]
    expect anonymous().send(Server.reset.set_password(code, "a-password")) fails e
      and e.kind is :invalid
    expect room.bo.send(Server.account.rename(Edit.of("bo", "Di"))) == "Di"

    tab = open_tab("/")
    sign_in_by_form(tab, "di", "a-password")
    expect tab.is_visible("Those details don't match an account.")
    expect tab.is_visible("New to the room? Ask its keeper to invite you.")
    expect tab.texts(css("a, button")) == ["Sign in", "Forgot your password?"]
  })
}

test "someone who's enabled again has their old password, and confirms a payment that waited"
    with scenarios {
  play(() => {
    room = billed_room()
    (bo_id, payment) = (id_of(room.bo), room.keeper.send(paying(room.keeper, room.bo, 10)))
    room.keeper.send(Server.people.set_disabled(bo_id, true))
    expect anonymous().send(Server.account.sign_in("bo@example.com", "a-password")) fails _
    expect balances_of(room.ann) == "Keeper 240.00, ann -192.00, bo 26.00, cy -74.00"

    room.keeper.send(Server.people.set_disabled(bo_id, false))
    signed_in("bo").send(Server.payments.take_step(payment, :confirmed))
    expect balances_of(room.ann) == "Keeper 250.00, ann -192.00, bo 16.00, cy -74.00"
  })
}

test "a drummer can't invite anyone, give a role or disable anyone" with scenarios {
  play(() => {
    (ann, bo) = (joined("ann"), joined("bo"))
    inviting = Server.people.invite("cy", "cy@example.com", :drummer)
    expect ann.send(inviting) fails e and e.kind is :forbidden
    expect ann.send(Server.people.set_role(id_of(ann), :keeper)) fails e and e.kind is :forbidden
    expect ann.send(Server.people.set_disabled(id_of(bo), true)) fails e and e.kind is :forbidden
  })
}

test "a keeper can disable another, even the first, but not themselves" with scenarios {
  play(() => {
    (ann, first) = (joined("ann", :keeper), signed_in("admin"))
    ann.send(Server.people.set_disabled(id_of(first), true))
    expect first.send(Server.people.list()) fails e and e.kind is :signed_out
    expect ann.send(Server.people.set_disabled(id_of(ann), true)) fails e and e.kind is :forbidden
  })
}

test "a drummer changes their name, but not to someone else's" with scenarios, test_tabs {
  play(() => {
    (ann, _) = (joined("ann"), joined("bo"))
    tab = ann.open_tab("/account")
    tab.type("Your name", " BO")
    tab.click("Save name")
    expect tab.has_text(css("main"), "Someone in the room already goes by that name.")
    tab.type("Your name", "Annie")
    tab.click("Save name")
    expect ann.send(Server.account.me()).name == "Annie"
  })
}

test "a keeper who's added at a start doesn't get a name that someone has" {
  var db = State {}
  expect first_name(db) == "Keeper"
  db.names.insert("1", "Keeper")
  db.names.insert("2", "keeper 3")
  expect first_name(db) == "Keeper 4"
}

test "nobody can take another's name by adding a space or an invisible character" with scenarios {
  play(() => {
    (ann, bo) = (joined("ann"), joined("bo"))
    _ = ann.send(Server.account.rename(Edit.of("ann", "Ann Lee")))
    twins: List<UserName> = ["Ann  Lee", "Ann Lee\u{200b}", "An\u{ad}n Lee"]
    for twin in twins {
      expect bo.send(Server.account.rename(Edit.of("bo", twin))) fails e
        and e.message.contains("already goes by")
    }
  })
}

test "a name can't be disguised by a blank or by reversing it, or show nothing" with scenarios {
  play(() => {
    room = billed_room()
    refused: List<(UserName, Text)> = [
      ("Keeper\u{2800}", "already goes by"),
      ("\u{202e}nnA\u{202c}", "direction of writing"),
      ("\u{ad}", "shows nothing"),
      ("\u{2800}", "shows nothing"),
    ]
    for (name, reason) in refused {
      expect room.bo.send(Server.account.rename(Edit.of("bo", name))) fails e
        and e.message.contains(reason)
    }

    expect room.keeper.send(Server.people.invite("Ann\u{2800}", "di@example.com", :drummer)) fails e
      and e.message.contains("already goes by")
    expect room.keeper.send(Server.upkeep.add(Details {
      ..piece_details("Gong", 9),
      name: "Crash\u{2800}",
    })) fails e and e.message.contains("already has a piece")

    accepted: List<UserName> = ["bo", "Zoë", "Ann Lee", "דנה", "دانة"]
    for i in 1..accepted.size {
      expect room.bo.send(Server.account.rename(Edit.of(accepted[i - 1], accepted[i])))
        == accepted[i]
    }
  })
}

test "a room that already has such names still works, and they can be put right" with scenarios {
  play_disguised_room(room => {
    everyone: List<TestClient> = [room.keeper, room.ann, room.bo, room.cy]
    for i, person in everyone {
      _ = log_session(person, march(15, 18), 60)
      _ = person.send(paying(everyone[(i + 1) % 4], person, 1))
      name = person.send(Server.account.me()).name
      expect person.send(Server.account.rename(Edit.of(name, name))) == name
    }

    expect room.keeper.send(agreeing(room.keeper)).size == 3
    room.keeper.send(Server.people.invite("\u{ad}", "di@example.com", :drummer))
    pieces = room.ann.send(Server.kit.overview()).pieces
    expect pieces.size == 6
    for piece in pieces {
      cheaper = Details { ..piece.details, price: 5 }
      expect room.keeper.send(Server.upkeep.update(piece.spot_id, Edit.of(piece.details, cheaper)))
        == cheaper
      _ = replace_piece(piece.spot_id, 5, march(20, 12))
    }

    expect room.bo.send(Server.account.rename(Edit.of("Keeper\u{2800}", "Bo"))) == "Bo"
    expect room.bo.send(Server.account.rename(Edit.of("Bo", "Keeper\u{2800}"))) fails e
      and e.message.contains("already goes by")
  })
}

// A change to a name that doesn't make it another. `at` and `which` pick a place and a character.
type Disguise =
  | capital(at: u8)
  | invisible(at: u8, which: u8)
  | wider_gap(which: u8)
  | padding(is_in_front: Bool, which: u8)

const invisibles: List<Text> = [
  "\u{ad}",
  "\u{200b}",
  "\u{200d}",
  "\u{2060}",
  "\u{fe0f}",
  "\u{feff}",
  "\u{1}",
  "\u{fff9}",
  "\u{fffc}",
]

const gaps: List<Text> = [
  "  ",
  "\t",
  "\n",
  "\u{a0}",
  "\u{2003}",
  " \u{a0}",
  "\u{2800}",
  "\u{115f}",
  "\u{1160}",
  "\u{3164}",
  "\u{ffa0}",
  "\u{1d159}",
]

fn disguised(name: Str, disguises: [Disguise]) -> Text {
  var letters = List.filled_by(name.size, i => Text(name[i..i + 1]))
  gap_at = name.find(' ') else panic("the name has two words")
  for disguise in disguises {
    match disguise {
      :capital(at) => letters[Int(at) % name.size] = letters[Int(at) % name.size].upper_ascii()
      :invisible(at, which) =>
        letters[Int(at) % name.size] += invisibles[Int(which) % invisibles.size]
      :wider_gap(which) => letters[gap_at] = gaps[Int(which) % gaps.size]
      :padding(is_in_front, which) => {
        gap = gaps[Int(which) % gaps.size]
        if is_in_front { letters[0] = gap + letters[0] } else { letters[name.size - 1] += gap }
      }
    }
  }

  letters.join("")
}

test "a name is taken however it's disguised, and one with another letter isn't" (
  disguises: [Disguise; 4],
) with scenarios {
  play(() => {
    (keeper, crash) = (signed_in("admin"), piece_details("Crash", 240))
    keeper.send(Server.people.invite("Ann Lee", "ann@example.com", :drummer))
    (_, crash_id) = (add_piece("Ann Lee", 90), keeper.send(Server.upkeep.add(crash)))
    for (typed, is_taken) in [("Ann Lee", true), ("Ann Lea", false)] {
      name = SpotName.of(disguised(typed, disguises)) else panic("that's short enough")
      replies: List<Reply> = [
        keeper.post_call(Server.people.invite(name, "bo@example.com", :drummer)),
        keeper.post_call(Server.upkeep.update(crash_id, Edit.of(crash, Details { ..crash, name }))),
      ]
      expect replies.all(reply => reply.status() == if is_taken { 400 } else { 200 })
    }
  })
}

// The status of each way to give this name to someone or something.
fn statuses_for(typed: Str) -> List<Int> {
  name = SpotName.of(typed) else panic("that's short enough, and isn't all spaces")
  (keeper, crash) = (signed_in("admin"), piece_details("Crash", 240))
  crash_id = keeper.send(Server.kit.overview()).pieces[0].spot_id
  replies: List<Reply> = [
    keeper.post_call(Server.account.rename(Edit.of("Keeper", name))),
    keeper.post_call(Server.people.invite(name, "bo@example.com", :drummer)),
    keeper.post_call(Server.upkeep.add(piece_details(name, 9))),
    keeper.post_call(Server.upkeep.update(crash_id, Edit.of(crash, Details { ..crash, name }))),
  ]
  replies.map(reply => reply.status())
}

test "nothing gets a name that's made only of blanks and invisible characters" (picks: [u8; 3])
    with scenarios {
  play(() => {
    _ = add_piece("Crash", 240)
    unseen = invisibles + gaps
    name = picks.map(which => copy unseen[Int(which) % unseen.size]).join("")
    if not name.is_blank() { expect statuses_for(name) == [400, 400, 400, 400] }
  })
}

test "every blank counts as a space, and every invisible character as nothing" with scenarios {
  play(() => {
    (_, _) = (add_piece("Crash", 240), add_piece("Ann Lee", 9))
    signed_in("admin").send(Server.people.invite("Ann Lee", "ann@example.com", :drummer))
    for name in gaps.map(gap => "Ann{gap}Lee") + invisibles.map(it => "A{it}nn Lee") {
      expect statuses_for(name) == [400, 400, 400, 400]
    }
  })
}

test "nothing gets a name with any character that Unicode lists as setting the direction"
    with scenarios {
  play(() => {
    _ = add_piece("Crash", 240)
    ranges = unicode.property_ranges("Bidi_Control") else panic("that's a property")
    expect not ranges.is_empty()
    for range in ranges.chunks(2) {
      for code in range[0]..=range[1] {
        turn = Char.of(code) else panic("that's a character")
        expect statuses_for("Zo{turn}e") == [400, 400, 400, 400]
      }
    }
  })
}
