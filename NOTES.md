# Notes

README.md explains the terms, and how rows are written.

## Rules that always hold
1. My usage between two trusted readings of one meter, recorded or sent, with no reset between them, adds up to exactly their difference, allowing for rollover on its own dial.
2. A drop is billed as a rollover only if my meter could have carried that load in the half hours that aren't marked as a power cut, or in one if they all are.
3. No half hour is negative, or above the maximum of the meter then in place.
4. Every estimate is flagged. A half hour is called measured only if it's the difference of trusted readings at its two ends, and an estimate is called spread just when it's a share of an exact total.
5. Nothing is charged for a half hour that's unknown, for the closing column, or for a projection into a marked power cut.
6. If nothing is wrong with my readings, nothing is estimated. If some are missed but no step is impossible, no reset is found, and all the others are trusted, apart from those in rules 8 and 10.
7. A reading is called missing just when it didn't arrive.
8. A standstill that a reset ends is never called measured or spread, and neither is one that an exchange with no trusted final reading ends. Only their repeats are called stopped.
9. If a meter has an impossible step, no reading of all nines that it sent is trusted.
10. At a recorded exchange, each recorded reading that its dial can show is trusted, the reading in the cell is never used, and no difference between the two meters' readings is billed.
11. If my house is empty, and its register jumps away for up to 12 hours and comes back, I'm billed nothing, even if that recurs. The exceptions are those that README.md lists under "Detours and empty houses".
12. A batch that's refused is left as it was, and the refusal names its first problem.
13. No reading, meter, slot, record or mark can make a batch abort or hang.

## Other rules

### Rollovers and resets
- A reset needs a recorded reading or about three agreeing ones on each side, and more if there's nonsense between them. Fewer are rejected, so a replacement at the very end of a batch only shows in the next one. Likewise `100 120` and a mistyped final 7000 is projected, and shows no `reset`.
- One rise that's over the maximum costs a reading and is spread, if two half hours can hold it together with the rise before or after it. Otherwise it's a reset, if it lasts. Near an end of the row, the one or two readings that it cuts off may be rejected instead.
- A reading that lies on the way isn't rejected to make time for a rollover, which could bill most of a dial. So a meter that sticks just as it rolls over may be taken as reset, and so may one that sends zeros and then counts on from near 0.

### Nonsense and fillers
- A few readings that a burst of nonsense cuts off at either end of a row are rejected with it. Five rising readings that continue the count are enough to be kept, or three if a recorded reading is at the burst's other end. So are four repeats of one value, or one reading that repeats a longer standstill.
- A lone reading with a reset on one side, and three or more nonsense readings on the other, is rejected with them. Nonsense nearer than that to a good reading is trusted if the meter could have sent it.
- Zeros are rejected as a dead meter's if the next trusted reading isn't a possible step from them, or if they follow a reset and end the row with no final reading of 0. A new meter that stays at 0 to the end of the batch is therefore projected, and not measured. Four true readings outweigh the zeros around them.
- Nines in a faulty row are rejected, and not stopped, even if a reset ends them.

### Standstills
- A standstill and then a leap up is a stuck register if the load since the standstill began is possible, and the rise is spread.
- A stopped meter's standstill is the readings of one value that would be the last ones trusted before a reset, however few. The first keeps its verdict, and so do missing and rejected readings among them. Its half hours teach the usual day nothing.
- Any other standstill that isn't a filler is measured as no usage. That includes one that a reset begins, a row of nothing but zeros, and zeros that a count near 0, or a gap, leads on from. Nonsense among repeats doesn't end a standstill.

### Detours
- The days on each side of a detour are trusted, even if they stand still. The register may have rolled over meanwhile, unless the value that it jumped to was within reach too, which is taken as two replacements.
- A gap or a standstill may make time for one of a detour's two jumps. It's still a detour if that jump passes over the count at the other end. But after such a rise, a drop to what a new meter could show is a replacement, even in an empty house.
- In the rule on gains, a stuck register's catch-up counts as a possible step, both among the readings and as the step back. An empty house wins over that rule if it stands at one value on both sides, each with more readings than the interruption, which has under a day's.

### Counts that take turns
A step is *close* if it's within one maximum or a hundredth of the dial. In a *vote*, the count with more readings in the batch wins, and all of the other's are rejected.
- In a tie, or if either count has a recorded reading, the rules for detours decide, and they favor the one that comes first.
- A count wins no vote if most of its gain is one step while it's away, unless that step is close.
- A standstill is never outvoted. It outvotes a count that has fewer readings and no record, and never stays for more than 12 hours.
- Two readings, or one value that's shown for less than a day, only continue a count if they're close to it. A lone reading only does between two of the count's spells, or at an end of the batch, where one that's close can begin or end a detour.
- Counts that come near each other can be mixed up. So a vote is ignored if following it would leave more impossible steps, or as many and no more trusted readings, unless it leaves just one standstill.

### Records
- A recorded first reading of 0 doesn't vouch for zeros that are sent after it, and a recorded reading of all nines doesn't vouch for a faulty meter's other nines. An impossible step to or from a recorded reading makes a meter faulty, like any other.
- A standstill can put a mistyped record within reach, as a gap can. A record that's only a little out may cost a sent reading or two beside it, and then isn't a reset.

### Estimates
- The usual usage is the mean of what's measured at that half hour on that kind of day, by any of the row's meters. Failing that, it's from other days off (for a day off), then any day, and then the row's overall mean.
- A share of a gap that would be over the maximum goes to the gap's other half hours, in proportion.
- Unless it decides a drop, a mark changes no other half hour's projection, even by rounding. So a 0 that's measured in a power cut lowers the usual day, and so do a gap's marked half hours where the row's overall mean is used.

### Callers in C
- A new verdict goes last, since callers rely on each one's number.
