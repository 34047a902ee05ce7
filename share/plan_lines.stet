// The lines of the plan, as the server sends them and the page hands them back.
import ./prices { Amount, Money }
import ./roster { Drummer }

// Says which line is meant, and when it was seen. `payment_count` is how many payments there had
// ever been from its payer to its payee. So once a line has been paid, its stamp no longer fits,
// even if later charges bring the same line back.
pub data LineStamp { payer_id: Text, payee_id: Text, payment_count: Int }

// What a keeper agrees to for one line. It has no names, since those can change harmlessly.
pub data Due { stamp: LineStamp, amount: Amount, will_wait: Bool }

// What recording the whole plan would do with a line.
pub type Fate = recorded(Due) | already_waiting | too_large

// `is_offered` says whether the user may record such a payment just now. `fate` is none unless they
// may record the whole plan.
pub data Line {
  payer: Drummer,
  payee: Drummer,
  amount: Money,
  stamp: LineStamp,
  is_offered: Bool,
  fate: Fate?,
}

pub fn Line.due(self) -> Due? {
  if @fate is some(:recorded(due)) { some(copy due) } else { none }
}

// What recording the whole plan would record, in order.
pub fn dues_in(lines: [Line]) -> List<Due> { lines.filter_map(line => line.due()) }
