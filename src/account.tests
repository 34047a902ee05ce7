// Scenes get their users from `joined` and `signed_in`.
import test_tabs { BrowserTab, open_tab }
import server/scenarios {
  Checkpoint, TestClient, anonymous, as_user, becomes_true, checkpoint, last_as_reply, stored_rows,
  wait,
}
import ./main { play }
import ./people
import ./reset
import ./roles { Role }

// Returns someone whom the first keeper has invited, and who has chosen a password and signed in.
// `Server.FILE.NAME(…)` makes the call that the page would. A client's `send` sends it and returns
// the result, or fails as it would on the page. `post_call` returns the whole reply.
pub fn joined(name: Str, role: Role = :drummer) -> TestClient {
  (keeper, since) = (signed_in("admin"), checkpoint())
  keeper.send(Server.people.invite(name, "{name}@example.com", role))
  anonymous().send(Server.reset.set_password(mailed_code(name, since), "a-password"))
  signed_in(name)
}

// Returns the code that ends the link in the newest mail to them.
pub fn mailed_code(name: Str, since: Checkpoint) -> Text {
  to_them: Text = "MAIL {name.lower_ascii()}@example.com"
  expect becomes_true(20s, () => not since.outgoing_calls(to_them).is_empty())
  link = copy last_as_reply(since.outgoing_calls(to_them)).body.lines()[0]
  Text(link.cut('#').1 else panic("the mail starts with a link"))
}

// The settings in `play` add an admin, who is `signed_in("admin")`.
pub fn signed_in(name: Str) -> TestClient {
  signing_in = Server.account.sign_in("{name}@example.com", "a-password")
  as_user(name).with_login(anonymous().post_call(signing_in))
}

pub fn sign_in_by_form(tab: BrowserTab, name: Str, password: Str) {
  tab.type("Email", "{name}@example.com")
  tab.type("Password", password)
  tab.click("Sign in")
}

test "signing in takes the right password, which its owner can change" with scenarios, test_tabs {
  play(() => {
    (_, tab) = (joined("ann"), open_tab("/"))
    sign_in_by_form(tab, "ann", "a-wrong-one")
    expect tab.is_visible("Those details don't match an account.")
    sign_in_by_form(tab, "ann", "a-password")
    tab.visit("/account")
    tab.type("Current password", "a-password")
    tab.type("New password", "another-password")
    tab.click("Change password")
    expect tab.is_visible("Your password has been changed.")
  })
}

test "a stranger can't make an account, invite themselves or get a link" with scenarios {
  play(() => {
    (stranger, since) = (anonymous(), checkpoint())

    // An earlier release had this call, though it always refused.
    joining = `{"name":"bo","email":"bo@example.com","password":"a-password","code":null}`
    expect stranger.post("/_calls/account/join", joining).contains("out of date")
    expect stranger.send(Server.people.invite("bo", "bo@example.com", :drummer)) fails e
      and e.kind is :signed_out
    stranger.send(Server.reset.send_link("bo@example.com"))
    expect stranger.send(Server.reset.set_password("", "a-password")) fails _

    wait(1m)
    expect since.outgoing_calls("MAIL").is_empty() and stored_rows("names").size == 1
    expect stranger.send(Server.account.sign_in("bo@example.com", "a-password")) fails _
  })
}
