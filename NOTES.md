# Notes

## Open questions
- **What unit is "maximum load" in?** It's taken as the most that the register can advance in half an hour, in the register's own units. The library then needs no multipliers, and never rounds a reading.
- **Is every possible rollover a real one?** The spec says "only if". A drop between trusted readings is taken as one rollover whenever the load is possible. So a meter that's replaced near the top of its dial, or during a very long gap, can pass for one that rolled over, and a second turn of the dial within one gap is never counted.
- **What was used across a reset, or beyond the first or last trusted reading?** No two readings say. It's estimated from the usual day, under a flag of its own, so that billing can choose whether to charge it.

## Rules that always hold
1. My usage between two trusted readings of one register adds up to exactly their difference, allowing for rollover.
2. A drop is billed as a rollover only if my meter could have carried that load.
3. No half hour is negative, or above my meter's maximum.
4. Every estimate is marked. A half hour is called measured only if it's the difference of trusted readings at its two ends.
5. If nothing is wrong with my readings, nothing is estimated.
6. A batch that's refused is left as it was.
