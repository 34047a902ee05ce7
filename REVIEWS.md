# Reviews

## 2027-01-09, after "Everyone has paid"

I found one small bug, in names. I found no wrong share or balance, lost row, leak or panic.

"The ticket's room" below is the one in TICKET.md's cases: Keeper +240.00, Ann −192.00, Bo +26.00 and Cy −74.00.

### What I tried
- **On the built server:** a stranger, a drummer and a disabled drummer asking for what isn't theirs; dates, amounts and page numbers at and past their limits; inviting an address that's taken; 16 agreements at once from two keepers; two keepers demoting each other; restarts with another ADMIN_EMAIL, a journal cut short and a linked data folder; and 20,000 sessions, where no call took over 0.6 s.
- **On the page:** "Everyone has paid" when offline, with a lost, late or repeated call, across a crash, by a double click and a held Enter, and with 24 lines on a phone; forms left open, reloaded or returned to while their rows changed; recording a canceled charge again; a tick for a piece that has left the kit; amounts typed in English and German; both daylight-saving changes; long and disguised names; and 480 random steps.
- **On the proofs:** four slips, planted in a copy. They caught overlapping sessions, and a piece dated back into a charge. They missed a wrong name beside a drummer's figures, and the whole plan recording amounts that aren't the plan's. README.md now says that those two are only tested.

### Bugs
**1. A drummer can take someone else's name by using invisible characters.**
- **Input:** in the ticket's room, Bo renames himself `Keeper` followed by U+2800, which shows as a blank. Cy renames himself U+202E, `nnA`, U+202C, which shows as "Ann", since those two invisible characters reverse the letters between them.
- **Right answer:** both are refused, as `Ann` with a soft hyphen is. NOTES.md says that no two people have the same name, and that invisible characters don't make a name different. Neither uses a look-alike letter, which is its one exception.
- **What it did:** it saved both. Charges then listed two Keepers and two Anns, told apart only by a colored dot. The keeper's plan read "Ann pays you 192.00", "Ann pays you 48.00" and "Ann pays Keeper 26.00", though the last two are Cy's and the last goes to Bo. So cash could be handed to, or recorded for, the wrong person.

### For the owner to decide
Each of these follows the rules as they're written, but could cost someone money. I saw each happen.
1. **The same cash can count twice, by a line's own form.** The keeper opens "Record" on Ann's 192.00, agrees to "Everyone has paid" on another device, and then sends the form. Both count, with no warning: Keeper −192.00 and Ann +192.00. Should a form that was filled in from the plan be refused once its line has gone?
2. **It can also count twice by a payment that waits.** Cy records his whole 74.00 to the keeper. "Everyone has paid" leaves out his 48.00 to the keeper, but records his 26.00 to Bo. Once the 74.00 is confirmed, Cy is +26.00, having owed 74.00 and been credited with 100.00. Should it leave out every line of someone whose payment waits?
3. **One purchase can be charged for twice.** While a keeper's form for a 100.00 crash is open, the same replacement is recorded on another device, dated earlier. The first press is refused, but only with "this has changed since you opened it. Please check it and try again". A second press charges another 100.00, all to the one drummer who played since. Should the refusal say that the piece has already been replaced?
4. **A late session pays nothing unless a keeper redoes the charge.** Cy logged 4 of a splash's 8 hours after its charge, and the other two still owed the whole 100.00. Once the piece was taken off the kit, that couldn't be put right.
5. **A mistyped session can never be corrected once it's charged for.** Bo's 600 minutes for 60 stayed frozen after the charge was canceled, so recording it again would use the same hours.
6. **Whoever buys a piece that nobody played bears its whole price.** That includes one whose players haven't logged their sessions yet.
7. **A keeper can clear their own debt alone.** One canceled a charge and took the piece off the kit. Another invited a second address as a keeper, and confirmed her own 192.00 with it.
8. **Look-alike letters make different names.** "Ann" with a Cyrillic or a full-width A is accepted beside Ann, with the same harm as bug 1.

NOTES.md's open question also stands: a line that the keeper who presses the button pays is recorded, but waits.

### Smaller things
- On a phone, a question with 24 lines opens scrolled to its end, so its heading and first lines are out of sight. The total and the buttons show.
- After a length button such as "2h" is pressed on "Log a session", a reload or Back puts the length and the ticks back to their defaults. It says so only if a note had been typed.
