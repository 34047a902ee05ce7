// Plays generated histories against the server, and against a plain model that counts half hours
// one at a time. The model shares no code with the server, and has to stay that way.
import calls { Seen }
import server/scenarios { TestClient }
import ./account { joined, signed_in }
import ./charges
import ./corrections
import ./drummers { Stake }
import ./helpers { add_piece, february, log_session, replace_piece }
import ./history
import ./kit
import ./main { play }
import ./sessions

// Time is in half hours, and the crash goes on at 0.
type Slot = Int where -3 <= it <= 16
type SlotCount = Int where 1 <= it <= 5
type Name = ann | bo | cy

type Step =
  | log(name: Name, start: Slot, count: SlotCount, has_own_crash: Bool)
  | delete(which: u8)
  | replace(at: Slot)
  | cancel

data Played { id: Text, name: Name, slots: List<Int>, has_own_crash: Bool, is_frozen: Bool = false }

// `charges` has the id of each one that stands, and when its piece went on.
data Model { sessions: List<Played> = [], installed: Int = 0, charges: List<(Text, Int)> = [] }

fn Model.slots_on_crash(self, played: Played, until: Int) -> Int {
  if played.has_own_crash { 0 } else { played.slots.count(slot => @installed <= slot < until) }
}

fn Model.check_stakes(self, stakes: [Stake], until: Int) {
  all_slots = @sessions.sum(played => @slots_on_crash(played, until))
  for name in Name.all {
    slots = @sessions.filter(it => it.name == name).sum(played => @slots_on_crash(played, until))
    theirs = stakes.filter(stake => stake.drummer.name == name.name)
    expect theirs.sum(stake => stake.minutes) == 30 * slots
    exact_cents = 9_999.0 * F64(slots) / F64(max(all_slots, 1))
    expect (F64(theirs.sum(stake => stake.amount.units)) - exact_cents).abs() < 1.0
  }
}

fn time_of(slot: Int) -> Moment { february(1, 12) + 30m * slot }

fn Model.take_step(edit self, step: Step, clients: [TestClient], crash: Str) {
  match step {
    :log(name, start, count, has_own_crash) => {
      slots = List.filled_by(count, i => start + i)
      clashes = @sessions.any(it => it.name == name and it.slots.any(slot => slots.has(slot)))
      swapped: List<Text> = if has_own_crash { [crash] } else { [] }
      id = log_session(clients[Int(name)], time_of(start), 30 * count, swapped: swapped) catch _ {
        expect clashes
        return
      }

      expect not clashes
      @sessions.push(Played { id, name, slots, has_own_crash })
    }
    :delete(which) => {
      if @sessions.is_empty() { return }
      at = Int(which) % @sessions.size
      Played { id, name, is_frozen, .. } = copy @sessions[at]
      seen = Seen.of(clients[Int(name)].send(Server.history.session(id)).row.entry)
      expect (clients[Int(name)].send(Server.sessions.delete(id, seen)) fails _) == is_frozen
      if not is_frozen { _ = @sessions.remove(at) }
    }
    :replace(at) => {
      id = replace_piece(crash, 99.99, time_of(at)) catch _ {
        expect at <= @installed
        return
      }

      @check_stakes(clients[0].send(Server.charges.receipt(id)).stakes, at)
      @sessions =
        @sessions.map(it => Played { ..it, is_frozen: it.is_frozen or @slots_on_crash(it, at) > 0 })
      @charges.push((id, @installed))
      @installed = at
    }
    :cancel => {
      (id, installed) = @charges.pop() else return
      signed_in("admin").send(Server.corrections.cancel(id))
      @installed = installed
    }
  }
}

test "charges, forecasts and frozen sessions match the model" (steps: List<Step>) with scenarios {
  set_time_limit(5m)
  play(() => {
    (clients, crash) = (Name.all.map(name => joined(name.name)), add_piece("Crash", 99.99))
    var model = Model {}
    for step in steps {
      model.take_step(step, clients, crash)
      model.check_stakes(clients[0].send(Server.kit.piece(crash)).stakes, 100)
    }
  })
}
