// How a keeper records, in one go, that everyone has paid what the plan says.
import calls { Seen }
import server/backend { Staff, Tx, User }
import ./payments
import ./plan { Due }
import ./state { State }

// Returns the payments' ids, in the plan's order. Each is recorded just as one that's entered by
// hand, so one that the keeper made themselves waits. If any is refused, none is saved.
export mutation record(
  staff: Staff,
  edit db: State,
  edit tx: Tx,
  agreed: Seen<List<Due>>,
) -> List<Text> {
  dues = plan.lines(User.of_staff(staff), db).filter_map(line => {
    if line.fate is some(:recorded(due)) { some(copy due) } else { none }
  })

  agreed.check_unchanged(
    dues,
    "The plan has changed since you were shown it, so this recorded nothing. Check the plan again.",
  )
  if dues.is_empty() { fail calls.invalid("The plan has no line to record.") }

  var ids = List<Text>()
  for due in dues { ids.push(payments.record(edit db, edit tx, due.payment)) }
  ids
}
