// The steps that scenes share, and how they read back what's shown. rooms.tests has the rooms that
// they start from. A scene starts on 2027-03-01, just after 09:00 UTC.
import calls { ExportCall, Seen }
import test_tabs { BrowserTab, css }
import time
import extra/data_table { Query }
import server/scenarios { TestClient }
import ../share/gear { Damage, Model, Place, SpotName }
import ../share/plan_lines { dues_in }
import ../share/playing { Length }
import ../share/prices { Amount, Price }
import ./account { signed_in }
import ./balances
import ./charges
import ./drummers { Stake }
import ./history
import ./kit { Details }
import ./payments { NewPayment }
import ./plan
import ./replacements { Replacement }
import ./reports
import ./sessions { Entry }
import ./upkeep
import ./whole_plan

pub fn february(day: Int, hour: Int) -> Moment {
  (time.Date.of(2027, 2, day) else panic("there's no such day")).start_of_day() + 1h * hour
}

pub fn march(day: Int, hour: Int) -> Moment { february(28, hour) + 24h * day }

pub fn piece_details(name: SpotName, price: Price, installed: Moment = february(1, 12)) -> Details {
  place: Place = match name {
    "Crash" => :left_crash
    "Snare head" => :snare
    else => :elsewhere
  }

  Details { name, place, model: "", price, installed }
}

// Has the keeper add a piece, and returns its spot's id.
pub fn add_piece(name: SpotName, price: Price, installed: Moment = february(1, 12)) -> Text {
  signed_in("admin").send(Server.upkeep.add(piece_details(name, price, installed)))
}

// Returns the session's id.
pub fn log_session(
  drummer: TestClient,
  start: Moment,
  minutes: Length,
  swapped: List<Text> = [],
) -> Text {
  drummer.send(Server.sessions.log(Entry { finished: start + 1m * minutes, minutes, swapped })).id
}

// A session as its form would have it. The note is blank unless it's the viewer's own.
pub fn saved_entry(viewer: TestClient, session_id: Str) -> Entry {
  viewer.send(Server.history.session(session_id)).row.entry
}

pub fn id_of(person: TestClient) -> Text { person.send(Server.account.me()).id }

// The call that the keeper's page would make, after showing them the shares as they are now.
pub fn recording(
  spot_id: Str,
  price: Price,
  replaced: Moment = march(1, 9),
  buyer_id: Text? = none,
  model: Model = "",
  redo: Text? = none,
) -> ExportCall<Text> {
  keeper = signed_in("admin")
  piece = keeper.send(Server.kit.piece(spot_id))
  stakes = keeper.send(Server.replacements.preview(spot_id, replaced, price))
  replacement = Replacement { price, replaced, buyer_id: buyer_id else id_of(keeper), model }
  Server.replacements.record(
    spot_id,
    piece.piece_id,
    Seen.of(piece.details),
    Seen.of(stakes),
    redo,
    replacement,
  )
}

// Returns the charge's id.
pub fn replace_piece(
  spot_id: Str,
  price: Price,
  replaced: Moment = march(1, 9),
  buyer_id: Text? = none,
) -> Text {
  signed_in("admin").send(recording(spot_id, price, replaced, buyer_id))
}

// The call that reports the piece that's at this spot now.
pub fn reporting(spot_id: Str, damage: Damage = "") -> ExportCall<()> {
  Server.reports.add(spot_id, signed_in("admin").send(Server.kit.piece(spot_id)).piece_id, damage)
}

// Returns each drummer's name, minutes and share.
pub fn summary(stakes: [Stake]) -> Text {
  stakes.map(stake => "{stake.drummer.name} {stake.minutes} {stake.amount}").join(", ")
}

pub fn billed(viewer: TestClient, charge_id: Str) -> Text {
  summary(viewer.send(Server.charges.receipt(charge_id)).stakes)
}

pub fn building_up(viewer: TestClient, spot_id: Str) -> Text {
  summary(viewer.send(Server.kit.piece(spot_id)).stakes)
}

pub fn balances_of(viewer: TestClient) -> Text {
  viewer.send(Server.balances.everyone()).map(it => "{it.drummer.name} {it.amount}").join(", ")
}

pub fn plan_of(viewer: TestClient) -> Text {
  lines = viewer.send(Server.plan.lines())
  lines.map(line => "{line.payer.name} to {line.payee.name} {line.amount}").join(", ")
}

// The call that records a payment, and returns its id.
pub fn paying(payer: TestClient, payee: TestClient, amount: Amount) -> ExportCall<Text> {
  Server.payments.record(NewPayment { payer_id: id_of(payer), payee_id: id_of(payee), amount })
}

// The call that this keeper's page would make, after showing them the plan as it is now.
pub fn agreeing(keeper: TestClient) -> ExportCall<List<Text>> {
  Server.whole_plan.record(Seen.of(dues_in(keeper.send(Server.plan.lines()))))
}

// Returns each payment with its steps and who took them, newest first.
pub fn record_of(viewer: TestClient) -> List<Text> {
  viewer.send(Server.payments.list(Query {})).rows.map(row => {
    steps = row.steps.map(step => ", {step.kind.name} {step.taken_by}").join("")
    "{row.payer.name} to {row.payee.name} {row.amount}: recorded {row.recorded_by}{steps}"
  })
}

// Returns each row of the table that has this label, as its cells' texts with bars between them.
pub fn rows_of(tab: BrowserTab, label: Str) -> List<Text> {
  cells: Text = "table[aria-label='{label}'] tbody td"
  width = tab.count(css("table[aria-label='{label}'] thead th"))
  tab.texts(css(cells))
    .chunks(width)
    .map(row => row.filter(cell => not cell.is_blank()).join(" | "))
}

// Returns the large figures at the top of a screen.
pub fn stats(tab: BrowserTab) -> List<Text> { tab.texts(css(".stats dd:first-of-type")) }
