# Reviews

## 2027-01-09, at aedc604
**No bug found.**

Tried on the built server: odd numbers, names, times and pages; strangers and disabled accounts;
repeated keys; 16 requests for one meal and 200 racing corrections; 1,000 ponds of the largest crop;
a kill in the middle of corrections; a second server and a journal cut short (both refuse to start);
and data from the first release.

Tried on the simulated clock: 1,600 meals in three like ponds, with early, late and spilled meals
and samples, and with catches in half of the runs. A pond whose checks were put right in time always
matched the one that was right at first. Without catches, figures that were sent after the window
for a check made inside it never got a pond more.

### For the owner to decide
README.md or NOTES.md names each of these gaps. I tried them, and they could hurt, worst first. The
pond is the ticket's: 100,000 shrimp of 10 g, 10,000 g at 07:00 and 11:00, and a tray window that
closes at 09:30.

1. **A typo that's mended after the window still starves the pond.** `[80]` at 09:29 is put right to
   `[8]` by a manager at 09:31. The reply is 200, but the 11:00 meal is 5,000 g. Even with empty trays
   from then on, seven meals are short. The ticket was written to end this, and asks for 10,000 g.
   SPEC.md's rule on the window speaks against that. It's the open question in NOTES.md.
2. **But a late check's cut can be undone, even by a second look.** `[80]` at 09:35 is put right to
   `[0]` at 10:55, and the 11:00 meal goes from 5,000 g to 10,000 g. So the hand who was late can do
   what the punctual one can't. Decide this together with 1.
3. **Mending a sample after a catch leaves the pond on under half its feed.** Trays are empty at
   09:05. A sample of 10 g is mistyped as 19 g, which isn't odd, 380 kg are caught at 10 g, and the
   sample is recorded again as 10 g. The 11:00 meal is 2,918 g and likely survival 65.79%, against
   6,510 g and 100% without the typo. No sample is asked for, and nothing warns of it.
4. **Correcting a catch doesn't undo its cut.** After empty trays and a sample of 12.5 g, survival is
   80% and the meal 10,500 g. A catch of 750 kg at 15 g is put on this pond by mistake, and corrected
   to 0 kg. That leaves 60% and 7,875 g, so 20,000 more shrimp are reported dead. The other way, 75 kg
   corrected to 750 kg gives 5,181 g, against 3,938 g if it had been right at first. The ticket on
   catches asked for this.
5. **Figures from after the window can raise a ration by way of a catch.** `[80]` at 09:05 is put
   right to `[0]` at 10:00, and 600 kg are then caught at 10 g. The 11:00 meal is 2,000 g, against
   1,667 g without the correction. Rule 2 in NOTES.md has no such exception.
6. **A sample between a meal and its check can outweigh the leftovers.** In a new crop, a sample of
   18 g and then `[30]` on time give 13,500 g and 96.25% survival. In the other order they give
   7,499 g and 53.47%. The owner has accepted this for the ration, but the report is off too.

### A gap in the checks
Nothing proves or tests that a check is saved under the name of the hand who sent it, though that
decides who may change it. The program gets it right. But a copy that saved the feeder's name instead
passed `stet prove` and all 219 tests.
