// These tests break each rule in `State.rules` on purpose. The mutations never do, so nothing else
// would notice if a rule were weakened or removed. The same works for a rule that you add.
import ./rows { Piece }

const crash = Spot {
  name: "Crash",
  place: :left_crash,
  piece: Piece { model: "", price: 200, installed: 0 },
}

// Returns whether the rules let `user_id` make this edit, starting from a State in which the kit
// has a crash.
fn is_allowed(user_id: Str, role: Int = 0, make_edit: fn(edit State)) -> Bool {
  var before = State {}
  before.spots.insert("crash", crash)
  var after = copy before, tx = saved_state.fake_tx(user_id, Moment.epoch(), role)
  make_edit(edit after)
  saved_state.run_rules(before, after, edit tx)
  tx.broken_rule is none  // It's an Error, whose text() is the rule's message, or else its name.
}

test "only a keeper can set someone else's name" {
  expect is_allowed("ann", current => current.names.put("ann", "Ann"))
  expect not is_allowed("bo", current => current.names.put("ann", "Ann"))
  expect is_allowed("bo", Role.keeper.rank(), current => current.names.put("ann", "Ann"))
}

test "only a keeper can change the kit" {
  expect is_allowed("kim", Role.keeper.rank(), current => current.spots.remove("crash"))
  expect not is_allowed("ann", current => current.spots.remove("crash"))
}
