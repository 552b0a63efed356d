# meter

A library for C that turns cumulative electricity meter readings into half-hourly usage, in place. It tells rollovers from resets and nonsense, spreads the energy of a gap by that meter's usual day, bills a meter exchange from the fitter's record, keeps estimates out of power cuts, and flags each estimate.

## Build it and run the demo

    stet release meter.stet --lib c -o dist/c
    cc -O2 -iquote dist/c hosts/c/demo.c dist/c/libmeter.a -pthread -o dist/demo
    dist/demo

[hosts/c/demo.c](hosts/c/demo.c) is a whole caller to start from. It prints this, where `s` marks spread usage and `p` projected:

    rollover   20   20   25   25   20   20   total 130
    replaced   20   20   26p  30   30   30   total 156
    spike      10   15s  15s  10   10   10   total 70
    gap        10   33s  34s  33s  10   24p  total 144
    stuck      40   40s  40s  40s  40   40   total 240
    exchange   40   40   30   40   40   40   total 230
    power cut  20   20s   0s   0s  20s  20   total 80

## Calling it

`meter_repair(meters, slots, cells)` takes:

- **meters**, one for each row: its `digits` (1 to 18), and `max_usage`, the most that its register can gain in half an hour. A 24 kW supply that counts watt-hours has 12000.
- **slots**, one for each column: the kind of day (`meter_Day_weekday`, `_saturday`, `_sunday` or `_holiday`) and the local half hour (0 to 47) when the reading was due. Columns are always 30 minutes apart, so when the clocks change, skip or repeat half hours.
- **cells**, the `int64_t` readings, row after row, with `meter_no_reading` where one is missing.

Each cell becomes the usage from its reading to the next, so a day takes 49 columns, and the last becomes 0. Keep the raw readings elsewhere. The result is a problem, or else a report with two matrices of the same shape, which you free with `meter_drop_Report`. `verdicts` says whether each reading was trusted (`normal`, `rollover`, `reset`) or not (`missing`, `rejected`, `stopped`, `superseded`). `flags` says where each usage came from:

| Flag | The usage is |
|-|-|
| `measured` | the difference of trusted readings at its two ends |
| `spread` | an estimated share of a gap whose total is exact |
| `projected` | estimated from the usual day alone, across a reset or outside a meter's trusted readings |
| `unknown` | 0, since the row has nothing to estimate from |
| `closing` | 0, in the last column |

A standstill that a reset ends isn't evidence of usage. Its first reading stays trusted, its repeats are `stopped`, and its half hours are estimated like any others across a reset. The readings can't tell a stopped meter from an idle one, so **an empty house whose meter is replaced gets projected usage**. Billing can find those rows by `stopped`.

Some meters send all nines (the dial's highest value) as a filler. If a row has an impossible step between successive readings that its dial can show, all its nines are `rejected`, and the other readings are judged as though those hadn't arrived. So **a true reading of all nines in a faulty row is estimated**. A row with no impossible step trusts its nines, even if it has nothing else. Pass any other filler as `meter_no_reading`.

The library keeps nothing between calls, and learns the usual day from the row itself. So include a few weeks of history.

To keep totals exact from one batch to the next, end each bill at a trusted reading, and check that the next batch still trusts it. It may not, as when a meter that looked idle turns out to have been stuck, or stopped. Then go back to a reading that both batches trust, and bill the usage since then, less what you've already charged for it.

Rows are independent, so you can split a batch by rows. A month for 400,000 meters, most of them faulty, took 36 s on one core.

## Detours

A register that jumps away and resumes its count within a week has made a *detour*, as when a channel carries another meter's readings. What it sent in between is `rejected`, so an empty house is billed nothing for it. Readings can't always show which count is the meter's, so two rules decide:

- **Gains.** If the step back is a possible one, as across a gap or a standstill, and is smaller than what the readings since the jump gained by possible steps, they're no detour.
- **Turns.** Where two rising counts take turns, and each comes back within a week, the one with more readings is the meter's, wherever the batch begins. That doesn't apply to a tie, or if either count has a recorded reading. A count that appears just once, between two spells of another, is a detour.

**These rows are still billed wrongly.** Here `-` is a missing reading, `5*700` is 700 readings of 5, `10..19` rises by 1, and `0..80+40` rises by 40. The meter has 4 digits and a maximum of 100, but a kWh meter has 5 digits and a maximum of 12.

| Rule | What happened | Example | Billed | Shows a `reset` |
|-|-|-|-|-|
| Gains | A new meter passes the old count in a gap, and gains at least as much there as before it | `460 480 500 0..260+20 -*12 520 540 560` | 100, for about 620 | no |
| Gains | Another meter's readings gain more than the step back | `4900..5000+10 4000..4900+50 -*4 5240..5340+10` | 1,473, for 440 | yes |
| Gains | A reset lands on a count that the meter passed in an earlier gap, so the step back isn't possible | `0..1000+20 -*10 1220..5000+20 1100..2000+20` | 2,000, for about 5,900 | no |
| Turns | The other register has more readings | `100..180+20 7000..7019 600..680+20 7020..7039 1100..1180+20` | 49, for 1,080 | no |
| Turns | The batch begins in the fault, and the counts tie, or one has a recorded reading | `7000..7009 100..380+20 7010..7019 600..880+20 7020..7029` | 29, for about 1,180 | no |
| Turns | The meter's count appears just once | `7000..7004 100..480+20 7005..7009` | 9, for about 580 | no |
| Turns | The batch begins and ends in a filler, which doesn't rise | `7777*5 100..480+20 7777*5 600..980+20 7777*5` | 0, for about 1,080 | no |
| Turns | A filler has most of the readings, and the meter's come a few hours at a time | `100..180+20 7777*20 600..680+20 7777*20 1100..1180+20` | 0, for 1,080 | no |
| Turns | Soon after an unrecorded replacement, another meter's readings could be the old meter's | `3000..5000+20 0..580+20 6000..6004 700..1280+20` | 3,604, for about 3,300 | no |
| Both | The two counts cross, or come within a possible step of each other | `4845..5005+10 4662..5262+20 5325..5485+10 5622..6222+20 5805..5965+10 6582..7182+20` | 2,337, for about 2,860 | no |

An empty house is still billed for a detour that hasn't come back when the batch ends, or that the batch begins in, unless it recurs within a week. So is one whose count is 0 or all nines, or so low that a possible leap and the drop back pass for a replacement: a kWh meter's `5*700 7000..7003 5*785` is billed 6,998, with a `reset`.

## Meter exchanges

`meter_repair` has to guess each replacement from the readings, and one in a long gap can pass for a rollover. If you have the fitter's records, call `meter_repair_with_exchanges(meters, slots, exchanges, cells)`. Each row starts with its meter in **meters**, and one with no record gets the same answer from both calls. A `meter_Exchange` has:

- `row` and `column`. The half hours before that column are the old meter's, and those from it on are the new one's. List the records in order of row, then column, with at most one for a cell.
- `final_reading` and `first_reading`, the old and the new meter's at that column. Either may be `meter_no_reading`.
- `new_meter`, with its `digits` and `max_usage`. **All of a row's meters count in one unit**, since the usual day is learned from all of them. A projection is cut to the maximum of the meter then in place.

A record that's outside the matrix, out of range or out of order has the batch refused as `bad_exchange`, with its place in the list, from 0. Otherwise the report's `exchanges` has the verdicts of each record's two readings, in the list's order. The reading in the exchange's own cell could be either meter's, so it's `superseded`, or `missing`.

Each meter's readings, with its recorded ones, are judged like a row of their own, so one meter's impossible step doesn't reject another's nines. But a recorded reading that its dial can show is always trusted, even 0 or all nines. If it's mistyped, an impossible jump between it and the meter's other trusted readings is a `reset`, and a possible one is billed.

A final reading that repeats a standstill confirms it, so an empty house is measured as 0. A final reading of 0 likewise confirms zeros after a reset. Therefore **pass the final reading of a meter that was found stopped or dead as `meter_no_reading`**. With no trusted final reading, the exchange ends a standstill as a reset does: its repeats are `stopped`, and it's projected.

Pass a record with every batch that has its cell, even in the first or last column, numbered by that batch's own rows and columns.

## Power cuts

A meter is silent in a power cut, which its readings can't tell from any other gap. If you know when the supply was off, call `meter_repair_with_power_cuts(meters, slots, exchanges, marks, cells)`, with an empty list of exchanges if you have none. **marks** has one byte for each cell, and any other number of them, even none, is refused as `wrong_size`. Any byte but 0 means that the row's supply was off for the whole half hour that the cell begins. **Leave a half hour unmarked if the supply was on for any of it.**

A marked half hour that's `projected` or `spread` gets 0, and keeps its flag. A gap's energy goes to its other half hours, by the usual day, and what would have been projected is dropped. A mark in the last column does nothing.

A drop has only its unmarked half hours to happen in, or one if all are marked. If that's too little for a rollover, it's an impossible step like any other, so a meter that comes back from a cut reset is charged nothing for the cut. A rise has all of its half hours. Apart from that, marks don't change the verdicts, the usual day or anything that's `measured`.

A gap still has to add up, with no half hour over the maximum. So **if its unmarked half hours can't hold its energy, the marked ones share the rest**, which is all of it if the whole gap is marked. The marks or the readings are then wrong. Billing can find those rows by a marked half hour that isn't 0.

## What's proved

These hold for each meter, in every call of `meter_repair`, `meter_repair_with_exchanges` or `meter_repair_with_power_cuts`. A meter's readings are its recorded ones and those that it sent between them. A step from one reading to another is *possible* if that meter could have made it in the time at its maximum load, rolling over if it's a drop. A drop's time is just its unmarked half hours, or one if all are marked. A *standstill* is a series of readings of one value.

**It isn't proved that the right readings are trusted.** Once a meter has an impossible step, the choice is only tested, apart from nines and recorded readings. A wrong choice can give a bill that's far out, and still meets every rule below.

Usage:

- Usage between two of a meter's trusted readings with no reset between them adds up to exactly their difference, plus one turn of the dial for each rollover.
- No half hour is negative or above the maximum of the meter then in place.
- A marked half hour that's `projected` is 0. So is one that's `spread`, unless its gap's unmarked half hours can't hold the energy.
- A `rollover` charges nothing to a marked half hour, unless its whole gap is marked. It then charges at most one half hour's maximum in all.
- An `unknown` cell is 0. So is the last of each row, which alone is `closing`.

Flags:

- A half hour is `measured` just when it has a trusted reading of one meter at each end, and no reset.
- Any other is `spread` just when it's in a gap between trusted readings of one meter, with no reset. So nothing is measured or spread across a recorded exchange.
- The rest are `projected`, or `unknown` if nothing in the row is measured or spread.
- A standstill that a reset ends is never `measured` or `spread`, from its first trusted reading on. Nor is one that's ended by an exchange with no trusted final reading.

Verdicts:

- A drop from one trusted reading to the next is a `rollover` if it's possible, and otherwise a `reset`. After `stopped` readings, the time is counted from the last of them. A meter's first trusted reading is `normal`.
- A recorded reading is trusted if its dial can show it, and is otherwise `missing` or `rejected`.
- If a meter has every reading, its dial can show them, and each step is possible, all of its half hours are measured.
- If each step between the readings that its dial can show is possible, none of them is a reset. They're all trusted, apart from repeats that an exchange leaves `stopped`.
- If any of those steps is impossible, every reading of all nines that the meter sent is `rejected`.
- A `stopped` reading repeats the last trusted one. Either the meter's next trusted reading is a reset, or it's exchanged without another.
- A reading is `missing` just when it was `meter_no_reading`, and `superseded` just when it's any other in an exchange's cell.

The call:

- A batch is refused just for a wrong size, a meter or slot that's out of range, or a bad record, and it's then left unchanged. The problem names the first of those, in that order, with the first bad row, column or record.
- The call ends, and no reading, meter, slot, record or mark can make it panic.

## Where the proofs stop

- **Memory.** Running out aborts the process, unless the call is inside `meter_TRY(&heap, …)`. In that case, call `meter_drop_Report` inside a `meter_TRY` with the same heap, or it corrupts memory. The report (two bytes for each cell and each record) is allocated before any cell changes. But each row also needs working memory, so an abort can still leave the rows above it converted.
- **The caller's C.** Pointers and sizes have to be true. Two things are checked at run time, and abort in the same way: cells that overlap another argument, and a byte given to `meter_Verdict_is_trusted` that isn't a verdict.
- **What was really used.** A total is exact for the readings that were trusted, and those can be wrong. Nonsense that the meter could have sent is billed. After a gap whose unmarked half hours are enough for a whole turn at full load, every step is possible. So **a reading that's a little low there can be billed as nearly a whole turn**. A stopped meter's repeats are `measured` as 0 until a batch shows its reset or exchange, or for good if its final reading is passed. A second turn of the dial within one gap isn't counted.

## What's only tested

- Which readings are trusted from a meter that has an impossible step, including which of its repeats are `stopped` and which are `rejected`. That covers all of the rules for detours, and that an empty house is billed nothing for one.
- How the usual day is learned, and how closely estimates follow it.
- That marks don't change the verdicts, the flags or the unmarked projections unless they decide a drop, or the answer for a row with no half hour marked.

Nothing is proved about how long a call takes.

`src/row.tests` draws rows with two faults that meet, and compares them with their true usage: a stuck register, a stopped meter or zeros that are interrupted, and another meter's readings beside an outage. It draws empty and quiet houses with bursts of nonsense too, as well as faults that recur, and meters that pass their old count after a reset. `meter.tests` draws rows with any faults, and checks that one with an impossible step is billed as though its nines were missing. It also draws rows of several meters, with true, missing and mistyped records, and checks that no meter's verdicts or exact total depend on another's, or on an exchange's cell. It repairs such rows with and without marks too, and compares the answers.

`test/hosts.sh` runs the callers in C:

- `batch_test` damages the readings of 20,000 simulated households, and compares the result with their true usage.
- `faults_test` does that for watt-hour registers and coarse ones (5 digits, at most 12 units a half hour). It puts a rollover or a replacement inside or beside a gap, spikes, noise, zeros, a stuck register or another meter's readings. Some of those pairs can't be told from something else, and it checks what's billed for them instead.
- `exchange_test` records an exchange inside a fortnight of silence, nines, zeros or a stuck register, or four days of another meter's readings, for 20,000 households on 4-digit kWh dials. Each month's bill has to be exact.
- `power_cut_test` marks a three-day cut at the start, inside or at the end of 20,000 households' months. Nothing may be charged for it, and a month with one inside has to be exact.
- `refusal_test` passes bad sizes, meters, slots and records, and a batch whose report doesn't fit in memory. It also shows how to use `meter_TRY`.

Nothing has been tried on real meters' data. [NOTES.md](NOTES.md) has the open questions and the finer rules.
