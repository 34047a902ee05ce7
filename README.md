# Who Wore Out the Cymbal

A web app for drummers who share a kit. Each logs their sessions, and ticks the pieces that they swapped for their own. When a piece gives out, the room's keeper records the price of the new one, and the app divides that by the hours played on the old one. A drawing of the kit shows what everyone is building up meanwhile, and a ledger shows who still owes whom. NOTES.md has the rules and the open questions.

## Starting it
It's written in Stet, and needs Node 22.15 or later to run from source.

    ADMIN_EMAIL=you@example.com ADMIN_PASSWORD=a-long-password stet run --watch

Open http://127.0.0.1:8081 and sign in. You're the keeper, so set up the kit, and invite the drummers from Room. `stet run` prints each invitation in place of mailing it. Nobody can join without one. Keepers can demote or disable each other.

    stet prove             # proves the claims
    stet test --scripts    # runs the tests, and then the built server
    stet accept            # records the saved types, after they change

## What's proved
Of the arithmetic, for any sessions that may be saved (src/wear.stet, split.stet and billing.stet):
- A minute counts toward a piece just when it's in a session, the piece was on the kit, and it wasn't swapped. A replacement in the middle of a session neither loses a minute nor counts one twice.
- If anyone played the piece, the shares add up to the price. Each drummer who played has one share, which is less than a cent from the price times their part of the time, and nobody else has any.
- For a given price and dates, the shares are the same whoever has reported the break, or if nobody has.

Of every mutation, including any that's added later (src/state.stet and rules.stet):
- A new charge is for the piece that was on the kit, and its shares are what that arithmetic gives for its price and dates.
- Drummers change only their own sessions and notes, and no session is saved before it has ended.
- A session that a charge has used is never edited or deleted.
- Only a keeper changes the kit or makes a charge, and all that can then happen to a charge is that it's canceled.
- A payment is marked only by the buyer or a keeper, and never by the debtor. None is marked on a canceled charge.

The compiler also checks that only one function can open a saved note, and that function is proved to open only its caller's. The proofs take Stet's own libraries, such as its store, on trust.

## What's only checked or tested
These are checked on every change, which is refused if it breaks one: that no time on a piece is charged for twice, and that a drummer's sessions don't overlap.

The rest is tested. That includes signing in, that allowed changes go through, that what's typed is what's saved, that no reply gives away a note or an email address, the forecasts, the totals of who owes what, finding late sessions, and everything on the page. src/billing.tests compares the server with a plain model, and test/ten_years.py runs it with 11,000 sessions.

## Finding your way
The server is in src/. Start with rows.stet for the data, state.stet for the rules, and access.stet for who may do what. The page starts in site/src/app.stet, and both sides use share/.

The page uses Stet's look, data table, dialogs, menus, toasts, tooltips and icons. It doesn't use MultiSelect for the swaps, or a combobox for the buyer, since there are only about a dozen choices and a phone shows them all at once. Stet has no charts here, so the kit and the weekly hours are drawn by hand.

## Putting it online
Stet's pages are experimental.

For a hosting service, run `stet release --verify --target x86_64-linux-gnu` and then `stet deploy docker`, which adds a Dockerfile and out/backup. Ship everything in out/, and give it these settings. `stet doc DEPLOY BACKUPS` has the rest.
- HOST=0.0.0.0 serves other machines, and PORT is 8080 by default. HOSTS lists the names that people call it by, separated by commas, such as notes.example.com or a router's nas.lan or nas.fritz.box. The server refuses any other, apart from an address or a local name such as localhost.
- STET_BEHIND_PROXY=https says that a proxy in front of it handles TLS. With no proxy, as on a local network, set it to `none`. Passwords and cookies then travel unencrypted.
- DATA is the folder that it saves in, which has to be on a disk that lasts. After the first start, set DATA_THERE=1, so that it won't start empty if that disk is missing. Back it up with `out/backup --from FOLDER --to NEW_FOLDER`, and never with cp.
- ADMIN_EMAIL and ADMIN_PASSWORD add the first keeper. Use an address that's yours, since its mail can reset the password. If no keeper can sign in, a new address adds another.
- SMTP is the mail relay's HOST:PORT, and SMTP_LOGIN is user:password@HOST if it needs a login. MAIL_FROM is the sender's address, and SITE_URL is where a mail's links lead.
