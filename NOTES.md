# Notes

## Open questions
There are none.

## Rules that always hold
1. My usage between two trusted readings of one meter, recorded or sent, with no reset between them, adds up to exactly their difference, allowing for rollover on its own dial.
2. A drop is billed as a rollover only if my meter could have carried that load in the half hours that aren't marked as a power cut, or in one if they all are.
3. No half hour is negative, or above the maximum of the meter then in place.
4. Every estimate is flagged. A half hour is called measured only if it's the difference of trusted readings at its two ends.
5. If nothing is wrong with my readings, nothing is estimated. If some are just missed, no reset is found, and all the others are trusted, apart from an exchange's cell and the repeats in rule 10. A drop that rule 2 leaves too little time for is an impossible step, and not just missed readings.
6. A batch that's refused is left as it was, and the refusal names its first problem.
7. An estimate is called spread just when it's a share of an exact total. Nothing is charged for a half hour that's unknown, or for the closing column.
8. A reading is called missing just when it didn't arrive.
9. No reading, meter, slot, record or mark can make a batch abort or hang.
10. A standstill that a reset ends is never called measured or spread, and neither is one that an exchange with no trusted final reading ends. Only their repeats are called stopped.
11. If a meter has an impossible step, no reading of all nines that it sent is trusted.
12. A recorded reading that its dial can show is always trusted.
13. No difference between two meters' readings is billed across a recorded exchange, and the reading in its cell is never used.
14. Nothing is projected into a half hour that's marked as a power cut.
15. A row with no half hour marked gets the same answer as in a batch with no marks.
16. If my house is empty, and its register jumps away for up to 12 hours and comes back, I'm billed nothing, even if that recurs. The rules below for zeros, nines, and a possible leap followed by what a new meter could show come first, but the rule on gains doesn't.

## Other rules
- The maximum load is in the register's own units per half hour, so no reading is multiplied or rounded.
- Apart from a stopped meter's, a drop between trusted readings is one rollover whenever its load is possible. So a meter that's replaced near the top of its dial can pass for one that rolled over. So can a replacement, a lone bad reading or a dead meter's zeros after a gap whose unmarked half hours are enough for most of a turn at full load. A second turn within one gap is never counted.
- Usage across a reset, or outside the trusted readings, is projected from the usual day.
- A standstill and then a leap up is a stuck register if the load since the standstill began is possible, and the rise is spread. So after a month's standstill, two equal nonsense readings at the end of a row may be billed at up to full load.
- A few lone readings that agree are billed, so two nonsense values can set a silent row's usage. The report shows it as a row with nothing `measured`.
- A batch that runs out of memory needn't be left unchanged, so the caller has to reload its readings.
- A reset needs a recorded reading or about three agreeing ones on each side, and more if there's nonsense between them. Fewer are rejected, so a replacement at the very end of a batch only shows in the next one. But one close reading at either end of a batch can begin or end a detour.
- A few readings that a burst of nonsense cuts off at either end of a row are rejected with it. Five rising readings that continue the count are enough to be kept, or three if a recorded reading is at the burst's other end. So are four repeats of one value, or one reading that repeats a longer standstill.
- A lone reading with a reset on one side, and three or more nonsense readings on the other, is rejected with them. Nonsense nearer than that to a good reading is trusted if the meter could have sent it.
- Zeros are rejected as a dead meter's if the next trusted reading isn't a possible step from them, or if they follow a reset and end the row. A new meter that stays at 0 to the end of the batch is therefore projected, and not measured. Four true readings outweigh the zeros around them.
- Other repeats are measured as no usage, unless the register then has to catch up, or is reset. That includes a standstill that a reset begins, a row of nothing but zeros, and zeros that a count near 0, or a gap, leads on from. Nonsense among repeats doesn't end the standstill.
- One rise that's over the maximum costs a reading and is spread, if two half hours can hold it together with the rise before or after it. Otherwise it's a reset, if it lasts.
- A reading that lies on the way isn't rejected to make time for a rollover. So a meter that sticks just as it rolls over may be taken as reset, and so may one that sends zeros and then counts on from near 0.
- A stopped meter's standstill is the readings of one value that would be the last ones trusted before a reset, however few. The first keeps its verdict, and so do missing and rejected readings among them. Its half hours teach the usual day nothing.
- A drop after a standstill is judged from the last repeat, because making time for a rollover could bill most of a dial.
- Rejected nines are a gap like any other, so a long spell of them over a replacement can pass for a rollover. Nines in a faulty row are rejected, and not stopped, even if a reset ends them.
- Each verdict keeps its number in C, so a new one goes last.
- If a register jumps away by more than the maximum and resumes its old count within a week, all that it sent in between is rejected, and the days on each side are trusted, even if they stand still. It may have rolled over meanwhile, unless the value that it jumped to was within reach too, which is taken as two replacements. If it's replaced before it comes back, what it sent is billed, between two resets.
- An outage may make time for one of those two jumps. It's still a detour if that jump passes over the count at the other end. But after such a rise, a drop to what a new meter could show is a replacement, even in an empty house.
- If the step back to the old count is possible, and smaller than what the readings since the jump gained by possible steps, they're no detour. A stuck register's catch-up counts as a possible step in both. An empty house wins over this rule, if it stands at one value on both sides, each with more readings than the interruption, which has under a day's.
- Where two rising counts take turns, and each comes back within a week, the one with more readings in the batch is the meter's, and all of the other's are rejected. In a tie, or if either has a recorded reading, the rules for detours decide, and they favor the one that comes first. A count that appears just once, between two spells of another, is a detour.
- A count wins no vote if most of its gain is one step while it's away, unless that step is close.
- A standstill is never outvoted. It outvotes a count that has fewer readings and no record, and never stays for more than 12 hours.
- Two readings, or one value that's shown for less than a day, only continue a count if they're close to it: within one maximum or a hundredth of the dial. A lone reading only does between two of the count's spells, or at an end of the batch.
- Counts that come near each other can be mixed up. So a vote is ignored if following it would leave more impossible steps, or as many and no more trusted readings, unless it leaves just one standstill.
- The usual usage is the mean of what's measured at that half hour on that kind of day, by any of the row's meters. Failing that, it's from other days off (for a day off), then any day, and then the row's overall mean.
- A share of a gap that would be over the maximum goes to the gap's other half hours, in proportion.
- Unless it decides a drop, marking a projected half hour changes no other, even by rounding.
- Marks only change the usual day by deciding a drop. So a 0 that's measured in a power cut lowers it, and so do a gap's marked half hours where the row's overall mean is used.
- A rise has all of its half hours to happen in, marked or not. The marked ones share only what the others can't hold, so `100 - 250` with column 0 marked gives `50s 100s`.
- The rules above apply to each of a row's meters by itself, with its recorded readings at its ends.
- A recorded first reading of 0 doesn't vouch for zeros that are sent after it, and a recorded reading of all nines doesn't vouch for a faulty meter's other nines. An impossible step to or from a recorded reading makes a meter faulty, like any other.
- A final reading of 0 confirms zeros that follow a reset, like any final reading that repeats a standstill. So `5000 5010 5020 0 0 0` and a final 0 is measured as 0 from the first zero.
- One or two sent readings that can't reach a record are rejected. So `100 120` and a mistyped final 7000 is projected, and shows no `reset`.
- A mistyped record is billed if the meter could have reached it, as over a gap or a standstill. One that's only a little out may cost a sent reading or two beside it, and then isn't a reset.
- A replacement with no record is guessed from the readings. These are billed too high, and each has a `reset` to check:
  - another meter's readings over a replacement, or for more than a week;
  - another meter's whose count is within one maximum of this one's, or nearer than what's used meanwhile, unless this one stands still;
  - another meter's that gained more than a possible step back;
  - several other meters in turn, if outages, noise or standstills make time for both the first jump and the last.

  One is billed too low, with no `reset`: a new meter that passes the old one's count within a week, during a gap in which it gains at least as much as it had before. That's taken as a detour, since the other guess can overbill by far more.
