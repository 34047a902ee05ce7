// Plays generated histories on the server and on the model, and compares them after every step.
import extra/data_table { Query }
import server/scenarios
import ../account { joined, signed_in }
import ../earlier { OwingRoom, play_owing_room }
import ../helpers { add_piece }
import ../history
import ../kit
import ../main { play }
import ./model { Gear, Model, Name, Played, Playing, Slot, SlotCount }
import ./trial { Step, Trial }

with scenarios

// The steps in `before_snare` are taken while the kit only has the crash.
fn new_trial(before_snare: [Step] = []) -> Trial {
  clients =
    Name.all.map(name => if name is :keeper { signed_in("admin") } else { joined(name.name) })
  var trial = Trial(clients, [add_piece("Crash", 99.99)])
  for step in before_snare { trial.take_step(step) }
  trial.spot_ids.push(add_piece("Snare head", 99.99))
  trial
}

fn compare(steps: [Step], before_snare: [Step] = []) {
  play(() => {
    var trial = new_trial(before_snare)
    trial.follow(steps)
  })
}

test "charges, forecasts, balances and frozen sessions match the model, from a new room" (
  steps: List<Step>,
) {
  set_time_limit(5m)
  compare(steps)
}

fn on_the_kit(start: Slot, count: SlotCount) -> Playing {
  Playing { start, count, has_own_crash: false, has_own_snare: false }
}

// What had happened in the room that the earlier release saved.
fn model_of(room: OwingRoom) -> Model {
  var model = Model {}
  logged = room.ann.send(Server.history.list(Query { sort: "when" })).rows
  played: List<(Name, Playing)> = [
    (:bo, on_the_kit(-1, 3)), (:ann, on_the_kit(1, 2)), (:keeper, on_the_kit(2, 5)),
  ]
  for i, (name, playing) in played {
    model.sessions.push(Played { id: logged[i].id, name, playing, missing: [] })
  }

  model.add_charge(room.crash_charge, :crash, 3, :odd, :ann, none)
  model.charges[0].paid_by = [:keeper]
  model.charges[0].markings = [(:keeper, true, :ann)]
  model.add_charge(room.snare_charge, :snare, 4, :round, :ann, none)
  model.charges[1].paid_by = [:bo]
  model.charges[1].markings = [
    (:bo, true, :keeper), (:keeper, true, :ann), (:bo, false, :ann), (:keeper, false, :ann),
    (:bo, true, :ann),
  ]
  model
}

// Few generated histories get as far as a debt, and none can mark a share as paid, so these begin
// with several of each.
test "debts and the shares that an earlier release marked as paid match the model" (
  steps: List<Step>,
) {
  set_time_limit(5m)
  opening: List<Step> = [
    :log(:cy, on_the_kit(2, 3)),
    :replace(:crash, 6, :tiny, :bo),
    :log(:bo, on_the_kit(8, 2)),
  ]
  play_owing_room(room => {
    spot_ids = room.ann.send(Server.kit.overview()).pieces.map(piece => copy piece.spot_id)
    var trial = Trial([room.ann, room.bo, room.cy, room.keeper], spot_ids)
    trial.model = model_of(room)
    trial.follow(opening + steps)
  })
}

// These begin with a payment at each stage.
test "payments at every stage, and the balances that they move, match the model" (
  steps: List<Step>,
) {
  set_time_limit(5m)
  opening: List<Step> = [
    :log(:bo, on_the_kit(-1, 3)),
    :log(:ann, on_the_kit(1, 2)),
    :log(:cy, on_the_kit(2, 5)),
    :replace(:crash, 3, :odd, :keeper),
    :replace(:snare, 4, :round, :bo),
    :pay(:cy, :bo, :round, :cy),
    :decide(0, :withdrawn, :cy),
    :pay(:cy, :bo, :odd, :bo),
    :decide(0, :reversed, :keeper),
    :pay(:ann, :keeper, :round, :keeper),
    :pay(:keeper, :cy, :tiny, :keeper),
    :pay(:bo, :ann, :huge, :bo),
  ]
  compare(opening + steps)
}

// Here the keeper is shown a plan with a line that they pay, one that counts at once and one that's
// too large. They agree to it after the steps, and then twice to the plan as it is by then.
test "recording the whole plan, and refusing it once it has changed, match the model" (
  steps: List<Step>,
) {
  set_time_limit(5m)
  opening: List<Step> = [
    :log(:keeper, on_the_kit(0, 1)),
    :log(:ann, on_the_kit(1, 2)),
    :log(:bo, on_the_kit(2, 1)),
    :replace(:crash, 3, :odd, :ann),
    :log(:cy, on_the_kit(4, 2)),
    :replace(:snare, 6, :round, :bo),
    :pay(:bo, :cy, :huge, :cy),
    :pay(:bo, :cy, :odd, :cy),
    :open_question,
  ]
  compare(opening + steps + [:agree(none), :open_question, :agree(none), :agree(none)])
}

// Here a form is opened on Ann's line to Bo. After the steps it's sent both ways round, before
// and after a payment for that line, and then to someone else.
test "a line's form that's left open is refused just when the model says" (steps: List<Step>) {
  set_time_limit(5m)
  opening: List<Step> = [
    :log(:ann, on_the_kit(0, 2)),
    :log(:bo, on_the_kit(2, 1)),
    :log(:cy, on_the_kit(3, 1)),
    :replace(:crash, 4, :odd, :bo),
    :pay(:ann, :bo, :tiny, :bo),
    :open_line(1),
  ]
  closing: List<Step> = [
    :send_line(:bo, :ann, :tiny, :keeper),
    :send_line(none, none, :tiny, :keeper),
    :decide(0, :reversed, :keeper),
    :send_line(none, none, :tiny, :bo),
    :send_line(:bo, :ann, :tiny, :keeper),
    :send_line(none, :cy, :tiny, :keeper),
  ]
  compare(opening + steps + closing)
}

// Few get as far as canceling a charge either. Here two charges are canceled to mend the first
// one's dates, and the second is still to be recorded again.
test "canceling charges and recording them again match the model" (steps: List<Step>) {
  set_time_limit(5m)
  opening: List<Step> = [
    :log(:ann, on_the_kit(1, 5)),
    :replace(:crash, 4, :odd, :ann),
    :replace(:crash, 8, :round, :keeper),
    :cancel(0),
    :cancel(1),
    :describe(:crash, :odd, 2),
    :redo(1, 3, :odd),
  ]
  compare(opening + steps)
}

// Each is a step that changes which piece is on the kit. `gap` is how long the old one lasted, and
// there are so few that different pieces often have the same dates.
type Swap = buy(gap: Gap) | redo(which: u8, gap: Gap) | cancel_latest
type Gap = Int where 1 <= it <= 2

fn step_for(model: Model, swap: Swap) -> Step? {
  installed = model.pieces[Int(Gear.crash)].installed
  match swap {
    :buy(gap) => :replace(:crash, try Slot.of(installed + gap), :round, :keeper)
    :redo(which, gap) => :redo(which, try Slot.of(installed + gap), :odd)
    :cancel_latest =>
      :cancel(try u8.of(try model.charges.reversed().find_where(it => not it.is_canceled)))
  }
}

// Here three crashes in a row have come off and been put back, and one of them is replaced anew.
test "pieces that keep coming and going are told apart as in the model" (swaps: List<Swap>) {
  set_time_limit(5m)
  opening: List<Swap> = [
    :buy(1), :buy(1), :buy(1), :cancel_latest, :cancel_latest, :cancel_latest, :redo(2, 1), :buy(1),
  ]
  play(() => {
    var trial = new_trial()
    trial.follow([:log(:ann, on_the_kit(0, 5))])
    for swap in opening + swaps {
      if step_for(trial.model, swap) is some(step) { trial.follow([step]) }
    }
  })
}

// Here the snare head is dated back, over some sessions that are frozen and some that aren't.
test "marks for a piece that was added late match the model" (steps: List<Step>) {
  set_time_limit(5m)
  before_snare: List<Step> = [
    :log(:ann, on_the_kit(-1, 3)),
    :log(:bo, on_the_kit(1, 4)),
    :log(:ann, on_the_kit(6, 2)),
    :log(:cy, on_the_kit(7, 3)),
    :replace(:crash, 4, :odd, :ann),
  ]
  opening: List<Step> = [:mark_own(1, :snare, none, true), :mark_all_own(:snare, :bo, true)]
  compare(opening + steps, before_snare: before_snare)
}

// Here three crashes in a row are reported, and both charges are canceled and recorded again.
test "reports come back with their pieces as in the model" (steps: List<Step>) {
  set_time_limit(5m)
  opening: List<Step> = [
    :log(:ann, on_the_kit(1, 5)),
    :report(:crash, :ann),
    :replace(:crash, 4, :odd, :ann),
    :report(:crash, :bo),
    :replace(:crash, 8, :round, :keeper),
    :report(:crash, :cy),
    :cancel(0),
    :cancel(1),
    :redo(0, 8, :round),
    :redo(1, 3, :odd),
    :redo(1, 8, :tiny),
  ]
  compare(opening + steps)
}
