# Reviews

## 2027-01-09, after "Everyone has paid"

I found one small bug, in names. I found no wrong share or balance, lost row, leak or panic.

"The ticket's room" below is the one in TICKET.md's cases: Keeper +240.00, Ann −192.00, Bo +26.00 and Cy −74.00.

### What I tried
- **On the built server:** a stranger, a drummer and a disabled drummer asking for what isn't theirs; dates, amounts and page numbers at and past their limits; inviting an address that's taken; 16 agreements at once from two keepers; two keepers demoting each other; restarts with another ADMIN_EMAIL, a journal cut short and a linked data folder; and 20,000 sessions, where no call took over 0.6 s.
- **On the page:** "Everyone has paid" when offline, with a lost, late or repeated call, across a crash, by a double click and a held Enter, and with 24 lines on a phone; forms left open, reloaded or returned to while their rows changed; recording a canceled charge again; a tick for a piece that has left the kit; amounts typed in English and German; both daylight-saving changes; long and disguised names; and 480 random steps.
- **On the proofs:** four slips, planted in a copy. They caught overlapping sessions, and a piece dated back into a charge. They missed a wrong name beside a drummer's figures, and the whole plan recording amounts that aren't the plan's. README.md now says that those two are only tested.

### Bugs
**1. A drummer can take someone else's name by using invisible characters.**
- **Input:** in the ticket's room, Bo renames himself `Keeper` followed by U+2800, which shows as a blank. Cy renames himself U+202E, `nnA`, U+202C, which shows as "Ann", since those two invisible characters reverse the letters between them.
- **Right answer:** both are refused, as `Ann` with a soft hyphen is. NOTES.md says that no two people have the same name, and that invisible characters don't make a name different. Neither uses a look-alike letter, which is its one exception.
- **What it did:** it saved both. Charges then listed two Keepers and two Anns, told apart only by a colored dot. The keeper's plan read "Ann pays you 192.00", "Ann pays you 48.00" and "Ann pays Keeper 26.00", though the last two are Cy's and the last goes to Bo. So cash could be handed to, or recorded for, the wrong person.

### For the owner to decide
Each of these follows the rules as they're written, but could cost someone money. I saw each happen.
1. **The same cash can count twice, by a line's own form.** The keeper opens "Record" on Ann's 192.00, agrees to "Everyone has paid" on another device, and then sends the form. Both count, with no warning: Keeper −192.00 and Ann +192.00. Should a form that was filled in from the plan be refused once its line has gone?
2. **It can also count twice by a payment that waits.** Cy records his whole 74.00 to the keeper. "Everyone has paid" leaves out his 48.00 to the keeper, but records his 26.00 to Bo. Once the 74.00 is confirmed, Cy is +26.00, having owed 74.00 and been credited with 100.00. Should it leave out every line of someone whose payment waits?
3. **One purchase can be charged for twice.** While a keeper's form for a 100.00 crash is open, the same replacement is recorded on another device, dated earlier. The first press is refused, but only with "this has changed since you opened it. Please check it and try again". A second press charges another 100.00, all to the one drummer who played since. Should the refusal say that the piece has already been replaced?
4. **A late session pays nothing unless a keeper redoes the charge.** Cy logged 4 of a splash's 8 hours after its charge, and the other two still owed the whole 100.00. Once the piece was taken off the kit, that couldn't be put right.
5. **A mistyped session can never be corrected once it's charged for.** Bo's 600 minutes for 60 stayed frozen after the charge was canceled, so recording it again would use the same hours.
6. **Whoever buys a piece that nobody played bears its whole price.** That includes one whose players haven't logged their sessions yet.
7. **A keeper can clear their own debt alone.** One canceled a charge and took the piece off the kit. Another invited a second address as a keeper, and confirmed her own 192.00 with it.
8. **Look-alike letters make different names.** "Ann" with a Cyrillic or a full-width A is accepted beside Ann, with the same harm as bug 1.

NOTES.md's open question also stands: a line that the keeper who presses the button pays is recorded, but waits.

### Smaller things
- On a phone, a question with 24 lines opens scrolled to its end, so its heading and first lines are out of sight. The total and the buttons show.
- After a length button such as "2h" is pressed on "Log a session", a reload or Back puts the length and the ticks back to their defaults. It says so only if a note had been typed.

## 2027-01-09, a second look

The code is the same as above, so that bug and those questions still stand. I found one more small bug, in "Record it again". I found no wrong share or balance, lost row, leak or panic.

"The played room" below is the ticket's room before anything was replaced: Ann has played 3 hours, and Bo and Cy 1 each.

### What I tried
- **In Chromium, against the built server:** two drummers sharing one browser, with a note left half typed as one signs out, goes offline or is disabled; a keeper demoted with Room open; double clicks on Confirm, Dismiss and Mark; questions and forms left open while their piece, session, payer or buyer changed; one session edited on two devices; forms returned to after a while; amounts typed in twelve locales; years from 1 to 275,760; and made-up addresses.
- **Accounts and mail:** links that were withdrawn or disabled; an invitation left for 60 days; odd addresses; a relay that was down across a restart, and then refused one address; SITE_URL with a slash or a path; and ADMIN_EMAIL set to a drummer's address.
- **Saved data:** a room made by the build of 46a1ada, upgraded through 48ee6c1 with tabs open, and then given back to the old build, which refused it; six kills while eight callers saved 5,600 sessions, charges and payments, none of which was lost; a payment whose reply was lost across a restart; the clock set back five days; and DATA_THERE with no data.
- **A large room:** 8 drummers, 10,950 sessions and 481 charges. Every share and balance agreed with a separate calculation. At a phone's width and a quarter of the speed, each screen opened within 1.3 s, or 4.6 s when asked for 1,000 rows.
- **Not tried:** out/backup, since this toolchain lacks the part that `stet deploy docker` needs.

### Bugs
**2. "Record it again" is offered for a piece that isn't back on the kit.**
- **Input:** the crash is replaced on 10 March by model B, and B on 20 March by model C, which Bo buys for 200.00. Cy reports "C is cracked". The keeper cancels both charges, latest first. The first crash is then replaced on 25 March by model X, with "Record replacement". Cy plays X for an hour on 27 March. The keeper opens the canceled receipt for B.
- **Right answer:** it has no "Record it again", and asking for that is refused. NOTES.md allows it "only while its piece is back on the kit". B isn't, and X can't be B with a corrected date, since it went on after B had come off.
- **What it did:** it offered the link, and filled in 200.00, Bo and model C. It refused 20 March, but only for being before the piece was installed. With the date changed to 30 March, it charged Cy 200.00 for X, owed to Bo, and showed the new piece as broken, with Cy's old report. If X is dated 5 March instead, the form goes through as it's filled in.

### For the owner to decide
As above, each follows the rules as they're written, and I saw each happen.

9. **A form that's returned to keeps everything but its date.** In the played room, Bo plays 5 more hours on 12 March. The keeper fills in a 199.00 crash for 10 March, looks at Sessions for a minute, and presses Back. The price and buyer are still there, but the date is now today. Recording it charged Bo 119.40 in place of 39.80, and used his later session, which freezes it for good. A notice does say "This page has changed", and quotes the date. A reload does the same, as do "Add a piece" and, after five minutes, "Log a session". Should the date be kept too?
10. **Taking a piece off and adding it again drops its ticks.** In the played room, Bo plays 4 more hours and ticks Crash. The keeper takes Crash off the kit, adds "Crash" with the same date, and records a 240.00 replacement. Bo is charged 133.33 in place of 48.00, while Sessions still says that he swapped Crash. Only a mark would have stopped that. Should the keeper be warned when a new spot has an old one's name?
11. **Drummers may never get the chance to mark.** In the ticket's room, the keeper adds a pedal dated 1 March, and at once records that it was replaced on 3 March. Cy gets no notice. His frozen session of 4 March builds up all 100.00 of the next pedal, and he can't mark it, though the standing charge didn't use it. Should a charge block only the marks that would change it?
12. **A name can read as "you", or as nothing.** In the ticket's room, Bo renames himself `you`, and the keeper's plan says "Cy pays you 26.00" for money that's Bo's. A lone soft hyphen is accepted as a name too, and shows as a blank.
13. **Sessions can be deleted after a break is reported.** In the played room, Bo reports the crash, and Ann deletes her 3 hours. Bo and Cy pay 120.00 each in place of 48.00. The receipt shows her −180 minutes, but only she can put them back.
