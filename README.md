# Who Wore Out the Cymbal

This is a web app for drummers who share a kit in a practice room. When a cymbal or a drumhead gives out, it divides the price of the new one by the hours that each of them played the old one. Until then, it shows everyone the share that they're building up. Each drummer has one balance, and the app says who should pay whom. It keeps track of who has paid, and moves no money.

These words appear throughout:
- A *keeper* is a drummer who also looks after the kit, records replacements and invites people. Nobody can join without an invitation. Keepers can demote or disable each other.
- A *spot* is a job on the kit, such as the crash, which one *piece* after another fills.
- A *session* is a stretch of playing that a drummer has logged. A *correction* is a later change to one, which everyone can see.
- A *tick* on a session says that the drummer used their own gear at that spot. A *mark* says so afterward, if the spot wasn't there to tick.
- A *charge* is the record of a replacement, with everyone's shares. It *freezes* the sessions that it used, and it *stands* until a keeper cancels it.
- The *plan* is the list of who should pay whom, and each of its *lines* is one payment to make.

NOTES.md has the rules.

## An example
The app is written in Stet, and needs Node 22.15 or later to run from source. Start it from this folder. It saves in data/, and the example assumes that there's no such folder yet.

    ADMIN_EMAIL=you@example.com ADMIN_PASSWORD=a-long-password stet run

1. **Sign in.** Open http://127.0.0.1:8080, and sign in with that address and password. You're the room's first keeper, and your name is Keeper.
2. **Add a cymbal.** Press "Add pieces one by one". Enter the name Crash, the place "Left crash" and a price of 240, and say that it was installed on March 1, 2026, at noon. Press "Add to the kit".
3. **Invite a drummer.** Go to Room, enter Ann and ann@example.com, and press "Invite". The server prints the mail in your terminal, in place of sending it, so look there for a link that has `/reset#`. Open that in a private window, set the password `another-long-password`, and sign in there as ann@example.com.
4. **Log three sessions.** For each one, go to Kit in that person's window, press "Log a session", fill it in and press "Log it".

   | Who | Minutes played | Finished | Ticked |
   |-|-|-|-|
   | Ann | 180 | March 2, 2026, 9:00 PM | nothing |
   | You | 60 | March 3, 2026, 7:00 PM | nothing |
   | You | 120 | March 4, 2026, 8:00 PM | Crash |

   The kit now shows that Ann is building up $180.00, and you $60.00. Your last two hours don't count, since you played your own crash.
5. **Record a replacement.** Say that the crash cracked, and you bought a new one for 200. On the kit, pick Crash and press "Record replacement". Enter 200 as the price paid, and March 10, 2026, at noon as when the new one went on. Press "Record and charge". The receipt shows these shares:

   | Drummer | Played | Part | Share |
   |-|-|-|-|
   | Ann | 3h | 75.0% | $150.00 |
   | Keeper | 1h | 25.0% | $50.00 |

6. **Settle up.** Go to Charges, which says that you're owed $150.00, and has the line "Ann pays you". In Ann's window, go to Charges, press "Record" on her line, and then "Record it". She still owes $150.00, since nobody can confirm their own payment. Press "Confirm" in your window. Your balance is now $0.00, and the plan says "Everyone is square."

A keeper can also record all of the plan's lines at once, by pressing "Everyone has paid".

## Its limits
- Keepers are trusted fully. One who owes money can cancel the charge and take the piece off the kit, date a first piece after their own sessions, or invite a second address of their own as a keeper and confirm their own payment.
- "Everyone has paid" records a payer's other lines while a payment of theirs waits. Say that Cy owes the keeper 48.00 and Bo 26.00, and records all 74.00 to the keeper. The button leaves out the 48.00 but records the 26.00, so once the 74.00 is confirmed, Cy has been credited with 100.00. Deal with the payments that wait first.
- A mistyped session can't be corrected once it's frozen. Canceling the charge doesn't thaw it, so recording that again uses the same hours.
- The buyer bears the whole price of a piece that nobody played. That includes a piece whose players haven't logged their sessions yet.
- Ticks don't follow a piece that's taken off the kit and added again. It comes back as a new spot, so those sessions count toward it until their drummers mark them, though Sessions still shows the old ticks.
- A standing charge blocks every mark for its spot, even a mark on a session that the charge didn't use.
- Someone can be named "you". The plan then says "Cy pays you" to people who aren't the payee.
- Sessions can be deleted after a break is reported, since only a charge freezes them. The others then pay more. The receipt shows the deletion, but only that drummer can log the hours again.
- Logging has no limit, and disabling a drummer leaves their sessions there. 100,000 of them slow the kit's screen to about 0.7 s. Nor do corrections: marking all of those at once takes about 1.5 s, and adds 100,000 lines to the record each time.
- Payments have no limit either. With 95,000 that count, the kit's screen takes 50 ms longer, and the balances take 0.25 s to send, since they list every one.
- The plan's order of invitation goes by the server's clock. Someone who is invited while that's set back can come before those who were invited earlier.
- Earlier releases didn't save whether a charge came from "Record it again". So a piece that one of them put on counts as a new one, even if it had been on the kit before, and a receipt from that earlier time doesn't offer "Record it again" for it. Use "Record replacement", which brings back no report. Nor is it offered for a charge that the very first releases canceled.
- Look-alike letters of different alphabets, such as a Latin "a" and a Cyrillic one, make different names. A disguised name that an earlier release took stays, and stops nothing, until it's changed, and only its owner can change a person's.
- What's entered in a form is kept on that device until it's saved, canceled or discarded, or its drummer signs out. It comes straight back after Back or a reload in the same tab. In another tab it may wait for "Continue here". The forms for a payment and a report close instead.

## What's proved
Stet's prover has shown that the statements below hold for every input, and not just for those that a test tried. Where a part of one is only tested, it says so.

### Dividing a price
These claims are in src/wear.stet, split.stet and billing.stet.
- A minute counts toward a piece just when it's in a logged session, the piece was on the kit, and the session has no tick or mark for that spot. A replacement in the middle of a session neither loses a minute nor counts one twice.
- If anyone played the piece, the shares add up to the price. Each drummer who played has one share, which is less than a cent from the price times their part of the time, and nobody else has any.
- A charge lists just the sessions that count toward it, and freezes those. Their minutes add up to the charge's.
- For a given price and dates, the shares are the same whoever has reported the break, or if nobody has.

### What's saved
These hold at all times, and are in src/valid.stet.
- No drummer has two sessions that overlap.
- From a spot's first piece on, each minute belongs to just one piece: one that has a standing charge, or the one that's there now. So no time at a spot is charged for twice, and none falls between two pieces.

### Every change
These hold of every change that the server makes, including any kind that's added later. They're in src/state.stet and rules.stet.
- A new charge is for the piece that was on the kit, isn't dated in the future, and is divided as above.
- The new piece goes on at the minute that the old one came off. Only a spot's latest charge can be canceled. That puts the old piece back as it was, with its report, and keeps a copy of the new piece's report.
- Drummers change only their own sessions, marks and notes, and no session is saved before it has ended.
- A session that a charge has used is never deleted, and its times, ticks and note never change.
- A session is marked or unmarked only for a spot that was added after it was logged, and has no standing charge.
- Every change to a session's times, ticks or marks, and every deletion, is recorded with its time and the session before and after. That record is never changed or erased.
- Only a keeper changes the kit, makes a charge or cancels one, and nothing else can happen to a charge. It names who made it and who canceled it. A spot is never erased, or changed once it's off the kit.
- A payment is recorded by its payer, its payee or a keeper, in their own name. It waits if the payer recorded it, and is otherwise confirmed at once.
- A payment is recorded only between people who each have a session, a purchase or an earlier payment, and only if no other from that payer to that payee is waiting.
- A payment is never erased, and its people, amount and history never change. Each step (confirming, declining, withdrawing or reversing) is taken in turn by someone who may take it, and says who and when. No payer can make their own payment count, or reverse it.
- A change to a payment changes no charge, and once there's a payment or a charge the currency stays as it is.
- An earlier release could mark a share as paid, and this one can't. Such a share is unmarked only by the buyer or a keeper, and never by whoever owed it, and its charge can't be canceled until then. Who unmarked it, and when, stays on the record for good.
- A drummer dismisses only their own notice about marks, and that's never undone.

### The balances and the plan
These claims are in src/balances.stet and plan.stet.
- A balance is the others' shares of what that drummer bought, minus their shares of what others bought, plus the confirmed payments that they made, minus those that they received. Canceled charges and shares that are marked as paid count for nothing.
- The balances list everyone who isn't square, once, and add up to exactly zero. Each balance's items add up to it. Which charge or payment each item names is only tested.
- Paying the whole plan leaves everyone square. Each line is for more than nothing, from someone who owes to someone who is owed. Payers and payees both come in the order that they were invited.

### "Everyone has paid"
These claims are in src/whole_plan.stet and plan.stet.
- Each line that the keeper agreed to is saved as one new payment, with that payer, payee and amount, and no other payment is added or changed. Each is from someone who owed to someone who was owed, and counts at once unless that keeper is its payer.
- A line is said to be left out only if a payment from its payer to its payee waits, or it's for more than 100,000.
- It's only tested that all the other lines are recorded, for the plan's amounts and in its order, and that nothing is if they've changed since the keeper was shown them.
- Agreeing twice records nothing more, but only part of that is proved: a line is accepted only with the present count of payments from its payer to its payee, and each new payment raises that count.

### What else the server saves and answers
Each of these claims is on the function that does the job.
- A new session is saved with the times and ticks that were sent, a charge with the price, date and buyer, and a payment with the people and amount.
- A replacement or a report is saved only while the piece that it names is on the kit, and a canceled charge is recorded again only for the piece that it put back. Working out which piece is which (src/pieces.stet and redos.stet) is only tested, as is that each form names the piece that it opened for.
- Each line of the plan comes with the count of payments from its payer to its payee. A payment that names a line is saved between those two, in either direction, only while that count is the same. That a line's form names its line is only tested.
- A step changes only the payment that was asked for, and repeating its latest step changes nothing. Marking a share as unpaid changes no other share.
- Marking a session changes nothing in it but its mark for that spot, and an edit leaves its marks alone.
- A new piece has no report, unless a canceled charge is being recorded again. It then gets back the one that it had.
- The corrections that are found for a piece are just those that changed a session's minutes on it, each with its drummer, time and minutes before and after (src/corrections.stet). Finding them opens no note. Their order, the net changes, and which of them each screen asks for are only tested.
- What's building up on a piece is its expected price, divided as above by the minutes logged on it so far. The kit lists each piece once, and a drummer's total is the sum of their shares (src/kit.stet).
- A receipt has the price and the shares that were saved.
- A note is opened only for its writer. Nobody else's note makes any difference to what you're sent when you open a session (src/privacy.stet). That no other screen gives one away is only tested.

### Where the proofs stop
- They end at the server's reply. The page is only tested, and that includes its sum of what you're building up.
- They know people, sessions and spots by their ids. That the right name is shown beside each figure is only tested. So is that ids go in order of time, which decides who was invited first, and whether a spot came after a session.
- They say what an accepted change may do, and not that a fair one is accepted, or that a call never panics.
- They know only the hours that have been logged. A session that's logged after a charge pays nothing toward it, unless a keeper cancels the charge and records it again.
- They don't know which purchase a charge is for, so a keeper who opens a new form can record one twice, for different hours. Nor do they know that money changed hands, so the same cash can be recorded twice, by hand or from a line that's opened afterward. It then counts twice until one is reversed.
- They take Stet's own libraries, such as its store and its sign-in, on trust, and the server's clock too.
- They don't cover how the data in a backup, or from another release, was made. The server refuses to start on it if sessions overlap, pieces don't follow one another, or a paid share wasn't owed. It doesn't work its shares out again, or retrace its payments' steps.

## What's only checked or tested
The rule that no two people, and no two spots, have the same name is checked on every change, and isn't proved. A change that breaks it is refused. For spots, that check ignores only case and the spaces at each end, so tests cover the other ways that two names can be the same. Tests also show that a name is refused if it shows nothing, or changes the direction of writing.

Everything else is only tested, and that includes all of the page.
- **Accounts.** Tests show that signing in works, and that a stranger can't get in or see anything. They show that only a keeper can invite, promote or disable people, or record the whole plan.
- **Privacy.** A scene is played twice with different secrets, to show that no reply gives away a note, or gives a drummer an email address.
- **Fair requests.** The proofs would still hold if every change were refused, so tests show that the allowed ones go through.
- **Sessions.** Tests show that a correction is saved as it was typed, and that late sessions are found.
- **Marks.** Tests show that "Mark all" misses no session, and that a spot from an earlier release takes no marks. They also show that a dismissed spot leaves the notice.
- **Charges.** Tests check who gets a spare cent, the preview of a charge, and "your share". They also check a receipt's paid shares, and its record of them.
- **Payments.** Tests check the lists of payments, and the buttons that those and the plan offer. For "Everyone has paid", they show that the page sends the lines that it showed, and that a crash saves all of them or none.
- **Forms.** Tests show that a form comes back with all that was entered, and keeps to the piece that it opened for.

Most tests are scenes, which run the real page against the real server. These go further:
- src/model/ compares the server with a plain model, to the cent, over generated histories of two pieces. Those have corrections, marks, reports, cancellations, payments, lines' forms, whole plans and restarts.
- src/forms.tests and src/pieces.tests generate what's entered in a form, and what happens while it's left open.
- src/rules.tests breaks each rule on purpose.
- src/earlier.tests starts from four small rooms as earlier releases saved them, with shares marked as paid, canceled charges or disguised names. It also sends an earlier page's calls.
- src/readme.tests follows the example above.
- test/ten_years.py runs the built server with 11,000 sessions and 3,650 payments. It marks all of the sessions, and sends padded requests.

The access test prints one "Not tested" note. Its room has charges, so it can't choose another currency. The test after it tries each currency in a new room.

## Working on it
    stet prove             # proves the claims
    stet test --scripts    # runs the tests, and then the built server
    stet accept            # records the saved types, after they change
    stet run --watch       # serves the page at port 8081, and follows your edits

With `--watch`, a printed link still names port 8080, so change that to 8081.

The server is in src/. Start with rows.stet for the data, state.stet and valid.stet for the rules, and access.stet for who may do what. The page starts in site/src/app.stet, and both sides use share/. AGENTS.md says what to keep to when you change them.

The page uses Stet's look, data table, dialogs, menus, toasts, tooltips, icons and drafts. It doesn't use MultiSelect for the swaps, or a combobox for the buyer, payer or payee, since there are only about a dozen choices and a phone shows them all at once. A drummer's corrections and balance each open in a `<details>`, and not in the data table's groups, which can't be paged, or in a tree view, which has no columns. The plan and the payments that wait are plain lists, since each line is a sentence with a button, in a fixed order. So are the lines in the question that "Everyone has paid" asks, which is a dialog of its own because `dialog.confirm` shows only text. It doesn't use `drafts.UnsavedDrafts`, which would list what was entered for an old piece beside the new one's form. Stet has no charts here, so the kit and the weekly hours are drawn by hand.

## Putting it online
Stet's pages are experimental.

For a hosting service, run `stet release --verify --target x86_64-linux-gnu` and then `stet deploy docker`, which adds a Dockerfile and out/backup. Ship everything in out/, and give it these settings. `stet doc DEPLOY BACKUPS` has the rest.
- HOST=0.0.0.0 serves other machines, and PORT is 8080 by default. HOSTS lists the names that people call it by, separated by commas, such as notes.example.com or a router's nas.lan or nas.fritz.box. The server refuses any other, apart from an address or a local name such as localhost.
- STET_BEHIND_PROXY=https says that a proxy in front of it handles TLS. With no proxy, as on a local network, set it to `none`. Passwords and cookies then travel unencrypted.
- DATA is the folder that it saves in, which has to be on a disk that lasts. After the first start, set DATA_THERE=1, so that it won't start empty if that disk is missing. Back it up with `out/backup --from FOLDER --to NEW_FOLDER`, and never with cp.
- ADMIN_EMAIL and ADMIN_PASSWORD add the first keeper. Use an address that's yours, since its mail can reset the password. If no keeper can sign in, a new address adds another.
- SMTP is the mail relay's HOST:PORT, and SMTP_LOGIN is user:password@HOST if it needs a login. MAIL_FROM is the sender's address, and SITE_URL is where a mail's links lead.
