import ./rows { Played }

fn use(drummer_id: Str, minutes: Played) -> Use { Use { session_id: "", drummer_id, minutes } }

fn bill(price: Price, uses: [Use]) -> Text {
  shares(price, uses).map(share => "{share.drummer_id} {share.amount}").join(", ")
}

expect bill(240, [use("ann", 60), use("bo", 60), use("ann", 120)]) == "ann 180.00, bo 60.00"
expect bill(240, []) == ""

test "a spare cent goes to whoever lost most by rounding, and in a tie to whoever played first" {
  expect bill(1, [use("ann", 60), use("bo", 120)]) == "ann 0.33, bo 0.67"
  expect bill(1, [use("cy", 60), use("ann", 60), use("bo", 60)]) == "cy 0.34, ann 0.33, bo 0.33"
  expect bill(0.01, [use("ann", 60), use("bo", 61)]) == "ann 0.00, bo 0.01"
}

type Drummer = ann | bo | cy | di

test "nobody pays more than someone who played longer" (
  price: Price,
  played: List<(Drummer, Played)>,
) {
  all = shares(price, played.map(((drummer, minutes)) => use(drummer.name, minutes)))
  for share in all {
    expect all.all(other => other.minutes <= share.minutes or other.amount >= share.amount)
  }
}
