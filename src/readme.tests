// Follows the example in README.md, so change the two together.
import test_tabs { BrowserTab, becomes_true, css, open_tab }
import server/scenarios { checkpoint }
import ./account { mailed_code, sign_in_by_form }
import ./helpers { rows_of, stats }
import ./main { play }

fn log_by_form(tab: BrowserTab, minutes: Str, finished: Str, has_own_crash: Bool = false) {
  tab.click("Kit")
  tab.click("Log a session")
  tab.type("Minutes played", minutes)
  tab.type("Finished", finished)
  if has_own_crash { tab.click("Crash") }
  tab.click("Log it")
}

test "the example in README.md shows the figures that it gives" with scenarios, test_tabs {
  set_time_limit(3m)
  play(() => {
    (keeper, since) = (open_tab("/"), checkpoint())
    sign_in_by_form(keeper, "admin", "a-password")
    keeper.click("Add pieces one by one")
    keeper.type("Name", "Crash")
    keeper.type("Place in the drawing", "left_crash")
    keeper.type("Price of a new one (USD)", "240")
    keeper.type("Installed", "2026-03-01T12:00")
    keeper.click("Add to the kit")

    keeper.click("Room")
    keeper.type("Their name", "Ann")
    keeper.type("Their email", "ann@example.com")
    keeper.click("Invite")
    ann = open_tab("/reset#{mailed_code("ann", since)}", browser: "private")
    ann.type("Password", "another-long-password")
    ann.click("Set password")
    ann.click("Sign in with it")
    sign_in_by_form(ann, "ann", "another-long-password")

    log_by_form(ann, "180", "2026-03-02T21:00")
    log_by_form(keeper, "60", "2026-03-03T19:00")
    log_by_form(keeper, "120", "2026-03-04T20:00", has_own_crash: true)
    expect keeper.texts(css(".totals li span")) == ["Ann", "$180.00", "Keeper", "$60.00"]

    keeper.click("Crash")
    keeper.click("Record replacement")
    keeper.type("Price paid (USD)", "200")
    keeper.type("When the new one went on", "2026-03-10T12:00")
    keeper.click("Record and charge")
    expect rows_of(keeper, "Shares")
      == ["Ann | 3h | 75.0% | $150.00", "Keeper | 1h | 25.0% | $50.00"]

    keeper.click("Charges")
    expect keeper.is_visible("You're owed") and stats(keeper) == ["$150.00"]
    expect keeper.texts(css(".plan .drummer, .plan strong")) == ["Ann pays you", "$150.00"]
    ann.click("Charges")
    ann.click("Record: You pay Keeper")
    ann.click("Record it")
    expect ann.is_visible("You owe") and stats(ann) == ["$150.00"]
    expect becomes_true(10s, () => keeper.is_visible("Waiting to be confirmed"))
    keeper.click(css(".waiting button", text: "Confirm"))
    expect keeper.is_visible("Everyone is square.") and stats(keeper) == ["$0.00"]
  })
}
