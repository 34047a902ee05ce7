# Notes

## Rules that must always hold

### Who may see and do what
- A **stranger** sees nothing, and can't join without a keeper's invitation.
- A **drummer** sees the kit, everyone's sessions, and every charge, balance and payment. They log
  their own sessions, report breaks, and record the payments that they make or receive.
- A **keeper** is a drummer too. Only keepers change the kit, make or cancel a charge, record the
  whole plan, invite or disable people, and see email addresses.
- Nobody else can read the note on my session, not even a keeper.

### Sessions
- Only I can log, edit or delete my sessions, or say that I used my own gear. A keeper can't.
- Once a session has been used in a charge, nobody can edit or delete it or its note, even if the
  charge is canceled.
- I can't log a session that hasn't ended, or two that overlap.
- Saying that I used my own gear never changes a frozen session's times, note or ticks, another
  spot's shares or any charge.
- Every edit, deletion, mark and unmark is recorded as a correction, unless it changes only the note.
  That record is never changed or erased, and never gives away a note.

### Charges
- Only the time that I played between a piece's installation and its replacement counts toward it.
- I pay nothing toward a piece for a session in which I swapped it for my own, by a tick or a mark.
- My share is the price times my part of the hours, to within a cent, and the shares add up to the
  price exactly.
- A report, restored or not, never changes what anyone pays.
- Nobody is charged twice for the same time on the same piece, and no time falls between two pieces.
  The new one goes on at the minute that the old one came off, even in the middle of a session.
- A charge is never edited or erased. A keeper can cancel it, and it stays on the record.

### Balances and payments
- My balance is the others' shares of what I bought, minus my shares of what others bought, plus the
  confirmed payments that I made, minus those that I received. Only standing charges count.
- The balances always add up to exactly zero, and paying the whole plan leaves everyone square.
- I can never confirm or reverse a payment that I made, even as a keeper.
- A payment's people, amount and past steps are never changed or erased. No payment changes a charge,
  and canceling a charge changes no payment.
- Recording the whole plan records all of the payments that the keeper agreed to, or none, and never
  one that they weren't shown.
- Agreeing twice to the same lines, from one device or two, never makes the same money count twice.

### Forms
- A form never comes back with some of what I entered, and a default in place of the rest.
- A replacement, a report or "Edit details" acts only on the piece that its form opened for, and
  "Record it again" only on its receipt's piece. While that piece isn't on the kit, a receipt doesn't
  offer it, and a replacement's or a report's form records nothing and says why. After a reload, a
  replacement's screen says so with no form. "Edit details" starts over when its piece changes. What
  was entered for one piece never comes back for another.
- A line's form never records money between its two people, in either direction, once a payment has
  been recorded from its payer to its payee since it opened, even one that waits or has been undone.
  It says why, and can still be changed to name someone else.

### Shares that an earlier release marked as paid
- No share can be marked as paid any more. One that already is counts in neither balance.
- I can't mark my own share as unpaid, even if I'm a keeper. Its buyer can, and so can a keeper who
  isn't the debtor.
- A charge can't be canceled while any of it is marked as paid.
- The record of a share's markings is never changed or erased.

## Other rules

### Sessions
- Time is counted in whole minutes, and shown in the device's time zone.
- A session is from 5 minutes to 12 hours long. Two drummers' sessions may overlap, as in a lesson.
- A late session counts toward the pieces that haven't been charged for. The receipt lists it as
  logged too late, and the drummer who logs or corrects it is told so.
- A swap is for a spot on the kit, such as the crash, and covers whichever piece was there.
- The form for a new session starts with the length of the drummer's latest, and with the swaps that
  were ticked in both of their last two, unless that spot has left the kit. Until they have two
  sessions, it starts at 60 minutes with nothing ticked.
- A drummer marks or unmarks one session or all, frozen or not, from the piece's screen. Everyone sees
  a mark beside the session's ticks. A spot that a release without marks added offers none.
- The kit's screen points out each spot where a drummer can mark, unless its piece went on after all
  of those sessions had ended, or they've dismissed it for that spot.
- A piece's screen shows everyone the corrections that changed a session's minutes on it, as each
  drummer's net change, which opens to the corrections, newest first. The form for a replacement
  shows the same for the date entered, and a receipt shows those made before its charge.
- Logging a session isn't a correction. A piece's corrections go by its dates, so one that's dated
  back shows those that were made before it was entered too.

### Pieces and charges
- Cents that don't divide go to the shares that lost most by rounding, and in a tie to whoever played
  the piece first.
- After a replacement, the price that's expected of the next one is the price just paid.
- A piece that's reported broken goes on counting until it's replaced. It has one report at a time,
  which its reporter or a keeper can withdraw.
- A replacement can be dated in the past, but only after the old piece went on.
- The buyer can be the keeper who records it, or anyone who has logged a session or bought before.
- "Record it again" starts with the canceled charge's price, date and buyer, and the new piece's make
  and model. It puts on the same piece as before, even with a corrected date or model, and with the
  report that it had when that receipt's charge was canceled. "Record replacement" puts on a
  different piece.
- A piece's installation time can be corrected only if it didn't replace another.
- Taking a piece off the kit charges nobody. Its earlier charges stand, and can no longer be canceled.
- A receipt points to the balances, and doesn't say who still owes. It lists every marking and
  unmarking of its shares, oldest first, even once it's canceled. A request that changes nothing adds
  no line. A marking that a release without this record saved is the first line for its share.

### Balances and payments
- Charges shows the balance of everyone who can be in a payment, since anyone else is square. Each
  opens to the charges and confirmed payments that move it, oldest first. A drummer's headline there
  and on the kit is one net figure.
- The plan lines up those who owe, and those who are owed, each in the order they were invited, with
  the first keeper first. The first who owes pays the first who's owed as much as both have left, and
  so on.
- A line of the plan offers a filled-in payment to anyone who may record it. If the line is for more
  than 100,000, that's what is filled in.
- "Everyone has paid" is offered to keepers when it has a line to record. It asks first, showing the
  lines and their total, and then says how many it recorded and their total. Each becomes an ordinary
  payment, in the plan's order, just as if that keeper had recorded it by hand. If one will wait
  because that keeper pays it, the question and the notice afterward both say so.
- The question names each line that it leaves out, and says why: a payment from its payer to its
  payee is waiting, or else it's for more than 100,000.
- The question keeps the lines that it opened with. If the lines to record are different by the time
  the keeper agrees, nothing is recorded, and they're told to check the plan again. So they are if a
  payment has been recorded meanwhile from a line's payer to its payee, even if the line has come
  back the same. A new name, or a change to a line that stays left out, doesn't stop it.
- A payment has a payer, a different payee, and an amount from 0.01 to 100,000. It needn't follow the
  plan, and paying too much leaves a credit.
- A deleted session doesn't let someone be in a payment, and nor does being a keeper. Buying for a
  charge that was canceled does.
- A payment that waits can be confirmed or declined by its payee or a keeper who isn't its payer, or
  withdrawn by its payer. Meanwhile it shows beside the plan and on the payee's kit screen.
- Whoever could confirm a payment can reverse it once it's confirmed. Withdrawing, declining and
  reversing are final. A step out of turn is refused, unless it repeats the latest and is by someone
  who may take it.
- Everyone sees all payments, newest first, with each step, who took it and when. One that was
  confirmed at once lists both steps.

### People, names and forms
- Someone who is disabled keeps their hours, their balance and their place in the plan, and is still
  charged. A sole keeper's payment to them waits until they're enabled, or there's a second keeper.
- No two people, and no two spots on the kit, have the same name. Case, extra spaces and invisible
  characters don't make a name different, and a character that shows as a blank counts as a space.
- A name is refused if it shows nothing, or has an invisible character that changes the direction of
  writing, even a left-to-right or right-to-left mark. That goes for invitations and pieces too.
- After Back or a reload, the forms for a replacement, a session and a piece come back as they were
  left, even a date that wasn't touched. One that has nothing entered starts with the present time.
- A link opens a new form for a replacement, a new session or a new piece. If the time or anything
  else that it starts with has moved on, what was entered before waits there for "Continue here".
