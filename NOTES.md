# Notes

## Open questions
None.

## Rules that must always hold

### Who may see and do what
- A **stranger** sees nothing, and can't join without a keeper's invitation.
- A **drummer** sees the kit, everyone's sessions, and every charge, balance and payment. They log
  their own sessions, report breaks, and record the payments that they make or receive.
- A **keeper** is a drummer who also looks after the kit, records replacements, cancels charges, and
  invites and disables people. Only keepers see email addresses.
- Nobody else can read the note on my session, not even a keeper.

### Sessions
- Only I can log, edit or delete my sessions. A keeper can't.
- Once a session has been used in a charge, nobody can edit or delete it.
- I can't log a session that hasn't ended, or two that overlap.
- Only I can say that I used my own gear, and saying so never changes a frozen session's times, note
  or ticks, another spot's shares or any charge.
- Every edit, deletion, mark and unmark is recorded, unless it changes only the note. The record of a
  correction is never changed or erased, and never gives away a note.

### Charges
- Only the time that I played between a piece's installation and its replacement counts toward it.
- I pay nothing toward a piece for a session in which I swapped it for my own, by a tick or a mark.
- My share is the price times my part of the hours, to within a cent, and the shares add up to the
  price exactly.
- A report, restored or not, never changes what anyone pays.
- Nobody is charged twice for the same time on the same piece.
- No time falls between two pieces: the new one goes on at the minute that the old one came off.
- A replacement's form, or a canceled receipt, charges only for its own piece.
- Only a keeper can change the kit or make a charge.
- A charge is never edited or erased. A keeper can cancel it, and it stays on the record.

### Balances and payments
- My balance is the others' shares of what I bought, minus my shares of what others bought, plus the
  confirmed payments that I made, minus those that I received. Only standing charges count.
- The balances always add up to exactly zero, and paying the whole plan leaves everyone square.
- I can never confirm or reverse a payment that I made, even as a keeper, and only a confirmed
  payment moves a balance.
- A payment's people, amount and past steps are never changed or erased, and no payment changes a
  charge.
- Only a keeper can record the whole plan. That records all of the payments that they agreed to, or
  none, and never one that they weren't shown.
- Agreeing twice to the same lines, from one device or two, never makes the same money count twice.
- A line's form never records money between its two people once a payment has been recorded for that
  line since it opened.

### Forms
- A form never comes back with some of what I entered, and a default in place of the rest.

### Shares that an earlier release marked as paid
- No share can be marked as paid any more. One that already is counts in neither balance.
- I can't mark my own share as unpaid, even if I'm a keeper. Its buyer can, and so can a keeper who
  isn't the debtor.
- A charge can't be canceled while any of it is marked as paid.
- The record of a share's markings is never changed or erased.

## Other rules
- Time is counted in whole minutes, and shown in the device's time zone.
- After Back or a reload, the forms for a replacement, a session and a piece come back as they were
  left, even a date that wasn't touched. One that has nothing entered starts with the present time.
- A link opens a new form for a replacement, a new session or a new piece. If the time or anything
  else that it starts with has moved on, what was entered before waits there for "Continue here".
- Saving, Cancel, Discard and signing out each erase what was entered.
- A session is from 5 minutes to 12 hours long. Two drummers' sessions may overlap, as in a lesson.
- Logging has no limit, and nobody can remove another drummer's sessions.
- A session's note is frozen along with it. Canceling a charge thaws no session.
- A late session changes no charge. It counts toward the pieces that haven't been charged for, and
  the receipt lists it as logged too late. A keeper can take it in by canceling the charge and
  recording it again.
- A drummer who logs or corrects a session too late for a charge is told so.
- A session that runs across a replacement is divided at that minute, between the old piece and the
  new one.
- A swap is for a spot on the kit, such as the crash, and covers whichever piece was there.
- The form for a new session has a swap ticked already if it was ticked in both of the last two.
- A drummer can mark "I used my own" for a spot, on their sessions that were logged before it was
  added, frozen or not. They mark or unmark one or all, from the piece's screen, but not while the
  spot has a standing charge. A spot that a release without marks added offers none.
- The kit's screen points out each spot where a drummer can mark, unless its piece went on after all
  of those sessions had ended, or they've dismissed it for that spot. Dismissing is for good, and for
  that drummer alone. The piece's screen still offers the marks.
- A mark stays when its session is edited, and everyone sees it beside the session's ticks.
- A piece's screen shows everyone the corrections that changed a session's minutes on it, as each
  drummer's net change, which opens to the corrections, newest first. The form for a replacement
  shows the same for the date entered, and a receipt shows those made before its charge.
- Logging a session isn't a correction. A piece's corrections go by its dates, so one that's dated
  back shows those that were made before it was entered too.
- Cents that don't divide go to the shares that lost most by rounding, and in a tie to whoever played
  the piece first.
- What's building up is what I'd pay if every piece broke now. It goes by the price that a keeper
  expects, which after a replacement is the price just paid.
- A piece that's reported broken goes on counting until it's replaced, and freezes no session. It
  has one report at a time, which its reporter or a keeper can withdraw.
- A replacement can be dated in the past, but not before the old piece went on, or in the future.
- A piece that nobody played is charged to nobody.
- The app keeps track of who has paid, and moves no money.
- Charges shows the balance of everyone who can be in a payment, since anyone else is square. Each
  opens to the charges and confirmed payments that move it, oldest first. A drummer's headline there
  and on the kit is one net figure.
- The plan lines up those who owe, and those who are owed, each in the order they were invited, with
  the first keeper first. The first who owes pays the first who's owed as much as both have left, and
  so on. Who was invited first goes by the server's clock at the time.
- A line of the plan offers a filled-in payment to anyone who may record it. If the line is for more
  than 100,000, that's what is filled in.
- That form is stopped by any payment from its payer to its payee since it opened, even one that
  waits or has been undone. It then records nothing between those two, in either direction, and says
  why. It can still be changed to name someone else. "Record a payment" is never stopped in this way.
- "Everyone has paid" is offered to keepers when it has a line to record. It asks first, showing the
  lines and their total, and then says how many it recorded and their total. Each becomes an ordinary
  payment, in the plan's order, just as if that keeper had recorded it by hand.
- A line that the keeper who presses it pays is recorded, and waits for its payee or another keeper.
  The question and the notice afterward both say so.
- It leaves out a line if a payment from its payer to its payee is waiting, or else if it's for more
  than 100,000. The question names each of those, and says why.
- The question keeps the lines that it opened with. If the lines to record are different by the time
  the keeper agrees, nothing is recorded, and they're told to check the plan again. So they are if a
  payment has been recorded meanwhile from a line's payer to its payee, even if the line has come
  back the same. A new name, or a change to a line that stays left out, doesn't stop it.
- A payment has a payer, a different payee, and an amount from 0.01 to 100,000. It needn't follow the
  plan, and paying too much leaves a credit.
- Each person in a payment has logged a session, bought a piece or been in a payment, even if they're
  a keeper. A deleted session doesn't count. A canceled charge does, and so does any payment.
- A payment that's recorded by its payee, or by a keeper who isn't its payer, is confirmed at once,
  and lists both steps.
- One that its payer records waits until the payee or such a keeper confirms or declines it, or the
  payer withdraws it. Meanwhile it shows beside the plan and on the payee's kit screen, and nobody
  can record another from that payer to that payee.
- Whoever could confirm a payment can reverse it once it's confirmed. Withdrawing, declining and
  reversing are final.
- Repeating a payment's latest step changes nothing, if it's by someone who may take that step. Any
  other step out of turn is refused.
- Everyone sees all payments, newest first, with each step, who took it and when.
- Payments belong to no charge. When one is canceled they stay, and the balances move.
- A sole keeper's payment to someone who is disabled waits until they're enabled, or there's a second
  keeper.
- A receipt points to the balances, and doesn't say who still owes. It lists every marking and
  unmarking of its shares, oldest first, even once it's canceled. A request that changes nothing adds
  no line. A marking that a release without this record saved is the first line for its share.
- Keepers are trusted fully. Nothing that they do needs anyone else's agreement.
- The buyer can be the keeper who records it, or anyone who has logged a session or bought before.
- Only a spot's latest charge can be canceled. That puts the old piece back, with the report that
  it had. "Record it again" gives the new piece the report that it had when that receipt's charge was
  canceled. Each keeps its reporter, words and time. Any other new piece starts with no report.
- A canceled charge can be recorded again from its receipt only while its piece is back on the kit.
  The form starts with its price, date and buyer, and the new piece's make and model.
- A piece that "Record it again" puts on is the same piece as before, even with a corrected date or
  model. One that "Record replacement" puts on is a different piece.
- While the piece that a replacement's or a report's form opened for isn't on the kit, the form
  records nothing, however often it's pressed, and says why. After a reload, a replacement's screen
  says so with no form. "Edit details" starts over when its piece changes. What was entered for one
  piece never comes back for another.
- A piece's installation time can be corrected only if it didn't replace another.
- Taking a piece off the kit charges nobody, and is final. Its earlier charges stand, and can no
  longer be canceled.
- Someone who is disabled keeps their hours, their balance and their place in the plan, and is still
  charged.
- No two people, and no two spots on the kit, have the same name. Case, extra spaces and invisible
  characters don't make a name different. Look-alike letters of different alphabets do. A character
  that shows as a blank counts as a space.
- A name is refused if it shows nothing, or has an invisible character that changes the direction of
  writing, even a left-to-right or right-to-left mark. That goes for invitations and pieces too.
- A name that an earlier release took stays, and stops nothing, until it's changed.
- The currency can't be changed once there has been a charge, or any payment has been recorded.
