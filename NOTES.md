# Notes

## Open questions
There are none.

## Rules that must always hold

### Who may see and do what
- A **stranger** sees nothing, and can't join without a keeper's invitation.
- A **drummer** sees the kit, everyone's sessions, and every charge and payment. They log their own
  sessions, report breaks, and mark what's owed to them as paid.
- A **keeper** is a drummer who also looks after the kit, records replacements, cancels charges, and
  invites and disables people. Only keepers see email addresses.
- Nobody else can read the note on my session, not even a keeper.

### Sessions
- Only I can log, edit or delete my sessions. A keeper can't.
- Once a session has been used in a charge, nobody can edit or delete it.
- I can't log a session that hasn't ended, or two that overlap.
- Only I can say that I used my own gear, and saying so never changes a frozen session's times, note
  or ticks, another spot's shares or any charge.
- Every edit, deletion, mark and unmark is recorded, unless it changes only the note. The record of a
  correction is never changed or erased, and never gives away a note.

### Charges
- Only the time that I played between a piece's installation and its replacement counts toward it.
- I pay nothing toward a piece for a session in which I swapped it for my own, by a tick or a mark.
- My share is the price times my part of the hours, to within a cent, and the shares add up to the
  price exactly.
- A report, restored or not, never changes what anyone pays.
- Nobody is charged twice for the same time on the same piece.
- No time falls between two pieces: the new one goes on at the minute that the old one came off.
- Only a keeper can change the kit or make a charge.
- A charge is never edited or erased. A keeper can cancel it, and it stays on the record.

### Payments
- I can't mark my own debt as paid, even if I'm a keeper. The person who is owed can, and so can a
  keeper who isn't the debtor.
- Only a share that's owed can be marked as paid, and the mark says who made it.
- A charge can't be canceled while any of it is marked as paid.
- The record of a payment is never changed or erased.

## Other rules
- Time is counted in whole minutes, and shown in the device's time zone.
- A session is from 5 minutes to 12 hours long. Two drummers' sessions may overlap, as in a lesson.
- Logging has no limit, and nobody can remove another drummer's sessions.
- A session's note is frozen along with it. Canceling a charge thaws no session.
- A late session changes no charge. It counts toward the pieces that haven't been charged for, and
  the receipt lists it as logged too late. A keeper can take it in by canceling the charge and
  recording it again.
- A drummer who logs or corrects a session too late for a charge is told so.
- A session that runs across a replacement is divided at that minute, between the old piece and the
  new one.
- A swap is for a spot on the kit, such as the crash, and covers whichever piece was there.
- The form for a new session has a swap ticked already if it was ticked in both of the last two.
- A drummer can mark "I used my own" for a spot, on their sessions that were logged before it was
  added, frozen or not. They mark or unmark one or all, from the piece's screen, but not while the
  spot has a standing charge. A spot that a release without marks added offers none.
- The kit's screen points out each spot where a drummer can mark, unless its piece went on after all
  of those sessions had ended.
- A mark stays when its session is edited, and everyone sees it beside the session's ticks.
- A piece's screen shows everyone the corrections that changed a session's minutes on it, as each
  drummer's net change, which opens to the corrections, newest first. The form for a replacement
  shows the same for the date entered, and a receipt shows those made before its charge.
- Logging a session isn't a correction. A piece's corrections go by its dates, so one that's dated
  back shows those that were made before it was entered too.
- Cents that don't divide go to the shares that lost most by rounding, and in a tie to whoever played
  the piece first.
- What's building up is what I'd pay if every piece broke now. It goes by the price that a keeper
  expects, which after a replacement is the price just paid.
- A piece that's reported broken goes on counting until it's replaced, and freezes no session. It
  has one report at a time, which its reporter or a keeper can withdraw.
- A replacement can be dated in the past, but not before the old piece went on, or in the future.
- A piece that nobody played is charged to nobody.
- Shares are owed to whoever bought the replacement. The app keeps track of who has paid, and moves
  no money.
- A receipt lists every marking and unmarking of its shares, oldest first, even once it's canceled. A
  request that changes nothing adds no line. A payment that a release without this record saved is
  the first line for its share.
- A sole keeper's debt to a disabled buyer waits until that buyer is enabled, or there's a second
  keeper.
- Keepers are trusted fully. Nothing that they do needs anyone else's agreement.
- The buyer can be the keeper who records it, or anyone who has logged a session or bought before.
- Only a spot's latest charge can be canceled. That puts the old piece back, with the report that
  it had. "Record it again" gives the new piece the report that it had when that receipt's charge was
  canceled. Each keeps its reporter, words and time. Any other new piece starts with no report.
- A canceled charge can be recorded again from its receipt only while its piece is back on the kit.
  The form starts with its price, date and buyer, and the new piece's make and model.
- A piece's installation time can be corrected only if it didn't replace another.
- Taking a piece off the kit charges nobody, and is final. Its earlier charges stand, and can no
  longer be canceled.
- Someone who is disabled keeps their hours, and is still charged for them.
- No two people, and no two spots on the kit, have the same name. Case, extra spaces and invisible
  characters don't make a name different. Look-alike letters of different alphabets do.
- The currency can't be changed once there has been a charge.
