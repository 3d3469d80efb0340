# Reviews

## 2027-01-09, at aedc604
**No bug found.**

Tried on the built server: odd numbers, names, times and pages; strangers and disabled accounts;
repeated keys; 16 requests for one meal and 200 racing corrections; 1,000 ponds of the largest crop;
a kill in the middle of corrections; a second server and a journal cut short (both refuse to start);
and data from the first release.

Tried on the simulated clock: 1,600 meals in three like ponds, with early, late and spilled meals
and samples, and with catches in half of the runs. A pond whose checks were put right in time always
matched the one that was right at first. Without catches, figures that were sent after the window
for a check made inside it never got a pond more.

### For the owner to decide
README.md or NOTES.md names each of these gaps. I tried them, and they could hurt, worst first. The
pond is the ticket's: 100,000 shrimp of 10 g, 10,000 g at 07:00 and 11:00, and a tray window that
closes at 09:30.

1. **A typo that's mended after the window still starves the pond.** `[80]` at 09:29 is put right to
   `[8]` by a manager at 09:31. The reply is 200, but the 11:00 meal is 5,000 g. Even with empty trays
   from then on, seven meals are short. The ticket was written to end this, and asks for 10,000 g.
   SPEC.md's rule on the window speaks against that. It's the open question in NOTES.md.
2. **But a late check's cut can be undone, even by a second look.** `[80]` at 09:35 is put right to
   `[0]` at 10:55, and the 11:00 meal goes from 5,000 g to 10,000 g. So the hand who was late can do
   what the punctual one can't. Decide this together with 1.
3. **Mending a sample after a catch leaves the pond on under half its feed.** Trays are empty at
   09:05. A sample of 10 g is mistyped as 19 g, which isn't odd, 380 kg are caught at 10 g, and the
   sample is recorded again as 10 g. The 11:00 meal is 2,918 g and likely survival 65.79%, against
   6,510 g and 100% without the typo. No sample is asked for, and nothing warns of it.
4. **Correcting a catch doesn't undo its cut.** After empty trays and a sample of 12.5 g, survival is
   80% and the meal 10,500 g. A catch of 750 kg at 15 g is put on this pond by mistake, and corrected
   to 0 kg. That leaves 60% and 7,875 g, so 20,000 more shrimp are reported dead. The other way, 75 kg
   corrected to 750 kg gives 5,181 g, against 3,938 g if it had been right at first. The ticket on
   catches asked for this.
5. **Figures from after the window can raise a ration by way of a catch.** `[80]` at 09:05 is put
   right to `[0]` at 10:00, and 600 kg are then caught at 10 g. The 11:00 meal is 2,000 g, against
   1,667 g without the correction. Rule 2 in NOTES.md has no such exception.
6. **A sample between a meal and its check can outweigh the leftovers.** In a new crop, a sample of
   18 g and then `[30]` on time give 13,500 g and 96.25% survival. In the other order they give
   7,499 g and 53.47%. The owner has accepted this for the ration, but the report is off too.

### A gap in the checks
Nothing proves or tests that a check is saved under the name of the hand who sent it, though that
decides who may change it. The program gets it right. But a copy that saved the feeder's name instead
passed `stet prove` and all 219 tests.

## 2027-01-09, at fd9665d
**No bug found.** This one looked where the review above didn't.

Tried on the built server:
- README.md's walk-through, as it's printed, and starts with a taken name or a weak password.
- Data from five earlier releases, each killed with checked, early, spilled and unchecked meals in
  it. Old figures, tokens and repeated keys all held, and the old builds refuse the upgraded data.
- Requests that stall half sent, while the window closes or the hand is disabled.
- A crop's 10,000 samples and the one after, and 50,000 catches, all read back in pages.
- While six callers wrote: a normal stop, a file that can't grow, and a data folder that's reached
  through a link, copied, or replaced. Nothing that had been confirmed was lost.

Tried on the simulated clock: six crops of 120 days from 0.01 g, with a six-row table, a thinning,
and growth and deaths that the service couldn't see. Each got all 480 meals, and 5% to 8% more feed
than it would eat.

### For the owner to decide
These are more gaps that could hurt, worst first. The pond is the same as above, with meals at
07:00, 11:00, 15:00 and 19:00. README.md or NOTES.md gives the rule behind each but the first.

1. **Trays still count after the table that set their meal is mended.** Appetite is 105%, and the
   table's 4% is mistyped as 40%, so the 11:00 meal is 105,000 g. The table is mended, and the trays
   then have 90% left. The pond ate its usual 10,500 g, yet the next meal is 5,250 g, and likely
   survival falls from 100% to 88.81%. A catch drops trays whose meal no longer fits the pond, but a
   changed table doesn't.
2. **A change of plan in the evening can leave a pond unfed for 35 hours.** After the 19:00 meal, the
   plan becomes one meal at 06:00. The round skips tomorrow, and waits until 06:00 the day after. One
   meal at 07:00 would have been given tomorrow. The ticket on shares kept the rule that skips it.
3. **Correcting a stocking forgets the trays.** After `[80]` twice, the meal is 2,500 g. The crop is
   harvested and stocked again as 90,000, as NOTES.md says to. With fewer shrimp, the meal is now
   9,000 g. No sample is asked for any longer, and the new report leaves out the 15,000 g fed so far.
4. **A stalled reading can replace a lower one that was taken after it.** A reading of 6 mg/L stalls
   half sent. One of 1 mg/L is saved, and 25 seconds later the first gets through. It's dated then,
   so it decides, and the pond gets 10,000 g. Any good reading lifts a low one at once, however far
   apart the two are.
5. **An early look at the trays can end in a larger ration.** In a new crop, `[80]` at 09:05 and then
   a sample of 19 g give 4,999 g. If the trays were also lifted at 08:59, the same two give 9,500 g.
   You've accepted that a sample may outweigh unfair trays, but rule 2 has no such exception.
6. **A mistyped return can't be mended while the oxygen is low, and it blocks the tray check.** A
   return of 1,000 g is typed as 10,000 g. At 09:05 the oxygen is 3 mg/L, so even a manager's
   correction gets `low_oxygen`, and `[80]` gets `nothing_given`. Once the water is fit, the round
   offers the full 10,000 g for 11:00.
7. **A catch of any size drops the trays.** After 1 kg is caught at 08:00, `[80]` gets `thinned`, and
   the 11:00 meal is 9,990 g in place of 5,000 g. The ticket on catches asked for this.
8. **With no routine samples, fast growth hides deaths.** Shrimp grew 30% faster than the table, and
   0.3% died each day. On day 60 the report said 100% alive at 7.1 g, against a true 83% at 8.8 g.
