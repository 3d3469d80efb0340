# Notes

## Open questions
The spec is a short brief. These are the choices that the owner should look at first.

- **When does feed count as given?** The spec says that the grams *always* add up, which leaves no
  room for feed that's out in a bucket. So the hand asks for the ration at the pond's edge, and it's
  booked as issued and given at that moment. What comes back or is spilled is recorded afterward,
  and comes off what was given.
- **What do the temperature limits do?** The spec doesn't say. Water that's too cold or too hot
  stops feeding, as low oxygen does.
- **How old may an oxygen reading be?** We chose 30 minutes. A pond with no reading that recent
  isn't fed.
- **By how much do trays move a ration, and when do appetite and weight disagree?** The steps in
  README.md are our own. A farmer should check them.

## Rules that must always hold
1. A pond below its oxygen limit gets no feed, however empty its trays were.
2. A tray checked outside its time window never raises a ration.
3. Feed issued in grams always equals feed given plus feed returned or recorded as spilled.
4. No pond gets the same meal twice, even if two hands reach it together.
5. Only a manager sets stocking counts, feeding tables and limits, and a stranger sees nothing.
6. What the service has confirmed is still there after a crash.
