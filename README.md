# meter

This library turns electricity meters' readings into the energy that was used in each half hour. It's written in Stet, for a utility's billing job in C to call.

A meter reports a running total, so usage is normally one reading less the one before. But counters roll over, meters get replaced, and readings go missing or arrive as nonsense. The library decides which readings to trust, estimates the half hours that those don't cover, and flags each estimate. It can also use fitters' records of replaced meters, and the times of power cuts.

## Build it and run the demo

You need `stet` and a C compiler. Run these in this folder:

    stet release meter.stet --lib c -o dist/c
    cc -O2 -iquote dist/c hosts/c/demo.c dist/c/libmeter.a -pthread -o dist/demo
    dist/demo

The demo passes these readings from seven households, where `-` is one that didn't arrive:

    rollover   9950 9970 9990   15   40   60   80
    replaced   5000 5020 5040    3   33   63   93
    spike       100  110 7777  140  150  160  170
    gap         100  110    -    -  210  220    -
    stuck       100  140  140  140  260  300  340
    exchange   4870 4910 4950 4975   45   85  125
    power cut   100  120    -    -    -  160  180

It also says that the sixth meter was taken out at 4980 for one that showed 5, and that the seventh had no power for an hour. It prints the usage from each reading to the next:

    rollover   20   20   25   25   20   20   total 130
    replaced   20   20   26p  30   30   30   total 156
    spike      10   15s  15s  10   10   10   total 70
    gap        10   33s  34s  33s  10   24p  total 144
    stuck      40   40s  40s  40s  40   40   total 240
    exchange   40   40   30   40   40   40   total 230
    power cut  20   20s   0s   0s  20s  20   total 80

An `s` follows a share of a total that's known exactly, and a `p` follows an estimate with no known total. [hosts/c/demo.c](hosts/c/demo.c) is the whole program, and you can start your own from it.

## Terms

- A meter's *register* is its counter, and the *dial* is the range of values that its digits can show. Its *maximum* is the most that it can gain in half an hour.
- A *batch* is the matrix of readings in one call. It has a *row* for each household, and a *column* for each half hour.
- A *step* is the change from one reading to a later one. It's *possible* if the meter could have made it in that time without going over its maximum, and otherwise it's *impossible*. A drop is measured forward, past the top of the dial.
- A *rollover* is a possible drop. A *reset* is an impossible step, up or down, that the register goes on from, as when a meter is replaced.
- A *trusted* reading is one that the library takes as true. A *gap* is the time between two trusted readings that have only missing or untrusted ones between them.
- A *standstill* is a series of readings of one value. The register is *stuck* if it then leaps to catch up, and *stopped* if it never counts again. An *empty house* stands still because it uses nothing.
- A *filler* is a fixed value that a meter sends in place of a reading, such as *all nines*, the dial's highest value.
- A *count* is the series of values that one register shows as time goes by. A row has two if another meter's readings get into it.
- The *usual day* is what a row measured on average at each time of day, on each kind of day.

## Calling it

`meter_repair(meters, slots, cells)` takes:

- **meters**, one for each row: its `digits` (1 to 18), and its maximum, `max_usage`, in the register's own units. A 24 kW supply that counts watt-hours has 12000.
- **slots**, one for each column: the kind of day (`meter_Day_weekday`, `_saturday`, `_sunday` or `_holiday`) and the local half hour (0 to 47) when the reading was due. Columns are always 30 minutes apart, so when the clocks change, skip or repeat half hours.
- **cells**, the `int64_t` readings, row after row, with `meter_no_reading` where one is missing.

Each cell becomes the usage from its reading to the next, so a day takes 49 columns, and the last becomes 0. Keep the raw readings elsewhere. The result is a problem, or else a report with two matrices of the same shape, which you free with `meter_drop_Report`. `verdicts` says what was decided about each reading:

| Verdict | The reading is |
|-|-|
| `normal` | trusted, as a meter's first or a possible rise |
| `rollover` | trusted, after a possible drop |
| `reset` | trusted, after an impossible step |
| `missing` | one that didn't arrive |
| `rejected` | nonsense, or a stuck register's repeat |
| `stopped` | a repeat from a meter that may have stopped |
| `superseded` | set aside for a fitter's record (see [Meter exchanges](#meter-exchanges)) |

`flags` says where each usage came from:

| Flag | The usage is |
|-|-|
| `measured` | the difference of trusted readings at its two ends |
| `spread` | an estimated share of a gap whose total is exact |
| `projected` | estimated from the usual day alone, across a reset or outside a meter's trusted readings |
| `unknown` | 0, since the row has nothing to estimate from |
| `closing` | 0, in the last column |

A standstill that a reset ends isn't evidence of usage. Its first reading stays trusted, its repeats are `stopped`, and its half hours are estimated like any others across a reset. The readings can't tell a stopped meter from an empty house, so both are treated that way.

Some meters send all nines as a filler. If a row has an impossible step between successive readings that its dial can show, all its nines are `rejected`, and the other readings are judged as though those hadn't arrived. So **a true reading of all nines in a faulty row is estimated**. A row with no impossible step trusts its nines, even if it has nothing else. Pass any other filler as `meter_no_reading`.

The library keeps nothing between calls, and learns the usual day from the row itself. So include a few weeks of history.

To keep totals exact from one batch to the next, end each bill at a trusted reading, and check that the next batch still trusts it. It may not, as when a meter that looked idle turns out to have been stuck, or stopped. Then go back to a reading that both batches trust, and bill the usage since then, less what you've already charged for it.

Rows are independent, so you can split a batch by rows. A month for 400,000 meters, most of them faulty, took 36 s on one core.

## Meter exchanges

An *exchange* is a replacement that a fitter has recorded. `meter_repair` has to guess each replacement from the readings, so if you have the records, call `meter_repair_with_exchanges(meters, slots, exchanges, cells)`. Each row starts with its meter in **meters**, and one with no record gets the same answer from both calls. A `meter_Exchange` has:

- `row` and `column`. The half hours before that column are the old meter's, and those from it on are the new one's. List the records in order of row, then column, with at most one for a cell.
- `final_reading` and `first_reading`, the old and the new meter's at that column. Either may be `meter_no_reading`.
- `new_meter`, with its `digits` and `max_usage`. **All of a row's meters count in one unit**, since the usual day is learned from all of them. A projection is cut to the maximum of the meter then in place.

A record that's outside the matrix, out of range or out of order has the batch refused as `bad_exchange`, with its place in the list, from 0. Otherwise the report's `exchanges` has the verdicts of each record's two readings, in the list's order. The reading in the exchange's own cell could be either meter's, so it's `superseded`, or `missing`.

Each meter's readings, with its recorded ones, are judged like a row of their own, so one meter's impossible step doesn't reject another's nines. But a recorded reading that its dial can show is always trusted, even 0 or all nines. If it's mistyped, an impossible jump between it and the meter's other trusted readings is a `reset`, and a possible one is billed.

A final reading that repeats a standstill confirms it, so an empty house is measured as 0. A final reading of 0 likewise confirms zeros after a reset. Therefore **pass the final reading of a meter that was found stopped or dead as `meter_no_reading`**. With no trusted final reading, the exchange ends a standstill as a reset does: its repeats are `stopped`, and it's projected.

Pass a record with every batch that has its cell, even in the first or last column, numbered by that batch's own rows and columns.

## Power cuts

A meter is silent in a power cut, which its readings can't tell from any other gap. If you know when the supply was off, call `meter_repair_with_power_cuts(meters, slots, exchanges, marks, cells)`, with an empty list of exchanges if you have none. **marks** has one byte for each cell, and any other number of them, even none, is refused as `wrong_size`. Any byte but 0 *marks* the half hour that the cell begins, which means that the row's supply was off for all of it. **Leave a half hour unmarked if the supply was on for any of it.**

A marked half hour that's `projected` or `spread` gets 0, and keeps its flag. A gap's energy goes to its other half hours, by the usual day, and what would have been projected is dropped. A mark in the last column does nothing, and a row with no half hour marked gets the same answer as from the other calls.

A drop has only its unmarked half hours to happen in, or one if all are marked. If that's too little for a rollover, it's an impossible step like any other, so a meter that comes back from a cut reset is charged nothing for the cut. A rise has all of its half hours. Apart from that, marks don't change the verdicts, the usual day or anything that's `measured`.

A gap still has to add up, with no half hour over the maximum. So **if its unmarked half hours can't hold its energy, the marked ones share the rest**, which is all of it if the whole gap is marked. The marks or the readings are then wrong.

## Detours and empty houses

A register that jumps away by more than its maximum and resumes its count within a week has made a *detour*, as when a row carries another meter's readings for a while. What it sent in between is `rejected`. Readings can't always show which count is the meter's, so two rules decide:

- **Gains.** If the step back is a possible one, as across a gap or a standstill, and is smaller than what the readings since the jump gained by possible steps, they're no detour.
- **Turns.** Where two rising counts take turns, and each comes back within a week, the one with more readings is the meter's, wherever the batch begins. That doesn't apply to a tie, or if either count has a recorded reading. A count that appears just once, between two spells of another, is a detour.

An empty house is billed nothing for a detour of up to 12 hours, even one that recurs, and that wins over the rule on gains. **It can still be billed** in these cases:

- Its batch begins or ends in a detour that doesn't recur within a week.
- Its batch begins or ends in a recurring fault whose count comes near its own, or crosses it.
- Its count is 0 or all nines.
- The register makes a leap that a stuck one could have made, and then drops to what a new meter could show. That's taken as a replacement.

## Rows that are billed wrongly

A total is exact for the readings that were trusted, but those can be the wrong ones. These are the known cases. Correct bills can show the same signs in the report, so a sign only picks out rows to check. Where it says "None", nothing in the report sets the row apart.

In the examples, `-` is a missing reading, `5*700` is 700 readings of 5, `10..19` rises by 1, and `0..80+40` rises by 40. `[5980/0]` is an exchange's final and first readings, in a cell that's missing. Columns are numbered from 0, which is midnight on a Monday. The meter has 4 digits and a maximum of 100, but one labeled "kWh" has 5 digits and a maximum of 12.

### Gaps and jumps

After a gap whose unmarked half hours are enough for a whole turn of the dial at full load, every step is possible. That takes 100 half hours on the 4-digit meter, and about six months on the kWh meter.

| What happened | Example | Billed | Used | Sign for billing |
|-|-|-|-|-|
| A reading after a long gap is a little low | `5000 5020 5040 -*143 4990 5060 5080` | 10,080 | 80 | A `rollover` after a gap |
| A meter is replaced in a long gap, with no record | `5000 5020 5040 -*143 0 20 40` | 5,040 | about 2,960 | A `rollover` after a gap |
| The same happens behind a filler of nines | `5000 5010 5020 9999*60 10 20 30` | 5,030 | about 650 | A `rollover` after a gap |
| The same happens near the top of the dial | `9700 9720 9740 -*4 40 60` | 360 | about 160 | A `rollover` |
| A dead meter sends zeros after a long gap | `5000 5020 5040 -*143 0 0 0` | 5,000 | about 2,960 | A `rollover` after a gap |
| The register gains more than a whole turn in a gap | `0 50 100 -*239 2100 2150` | 2,150 | 12,150 | A gap that's long enough for a turn |
| Two lone readings set a month's bill | `100 -*47 4000 -*1440` | 120,900 | not known | Nothing is `measured` |
| The meter could have sent the nonsense | `100 110 120 210` | 110 | about 30 | None |
| A rise is over the maximum, and two half hours can't hold it and a neighbor | `100 190 280 391 481 571` | 450 | 471 | A `reset` |

### Standstills and empty houses

| What happened | Example | Billed | Used | Sign for billing |
|-|-|-|-|-|
| A meter has stopped, and no reset or exchange shows it yet | `100 120 140*100` | 40 | about 2,020 | None |
| An empty house's meter is replaced | `100 120 140*100 0 20 40` | 2,080 | 80 | `stopped` readings |
| The batch ends in a detour that passes for a stuck register's leap | kWh `20000*1487 27000 27000` | 7,000 | 0 | The repeats are `rejected` |
| The batch ends in a detour that's out of reach | kWh `20000*1485 70000..70003` | 1,488 | 0 | A `reset` |
| The batch begins in a detour | kWh `70000..70003 20000*1485` | 3 | 0 | A `reset` |
| The batch ends in a recurring fault that's near the count | kWh `20000*45 20003..20005 20000*45 20006..20008` | 8 | 0 | None |
| The batch begins and ends in one that crosses the count | kWh `19900..19904 20000*43 20000..20004 20000*43 20100..20104` | 109 | 0 | Sometimes a `reset` |
| A meter is fitted at 0, never moves, and has a detour | kWh `[-/0] 0*699 70000..70003 0*785` | 1,488 | 0 | A `reset` |
| A meter stands at all nines, and has a detour | kWh `99999*700 70000..70009 99999*779` | 1,488 | 0 | Nearly all is `projected` |
| A detour comes back to a count that a new meter could show | kWh `5*700 7000..7003 5*785` | 6,998 | 0 | A `reset` |
| A gap stretches that to a higher count | kWh `500*700 7000..7003 -*48 500..1236` | 7,288 | 736 | A `reset` |

### Records and power cuts

| What happened | Example | Billed | Used | Sign for billing |
|-|-|-|-|-|
| A stopped meter's final reading is passed | `4870 4910 4950*3 [4950/10] 50 90` | 160 | about 280 | None |
| A gap puts a mistyped record, here of 6000, within reach | `5000 5020 5040 -*47 [9000/0] 20 40` | 4,040 | 1,040 | None |
| A record is dated a day early | `4000..5000+20 [5980/0] 5040..5960+20 0..1000+20` | 2,020 | 2,980 | A `reset`, only in the report's `exchanges` |
| A record is dated early, in a gap | `4000..5000+20 [6480/0] -*69 6420 6440 6460 0..1000+20` | 8,500 | 3,480 | A `reset` |
| A register sticks for a day, and catches up after a power cut. The day is measured as 0, and its 960 is charged to the cut | `100 120 140*49 -*11 1100 1120`, with columns 50 to 61 marked | 1,020 | 1,020, but none in the cut | A marked half hour that isn't 0 |
| A power cut lowers the projections of a meter that's read daily | `0 -*47 960 -*47 960 -*47 1920 -*48`, with columns 48 to 95 marked | 2,560 | about 2,880 | A row with marks has nothing `measured` |

### Other meters' readings

| What happened | Example | Billed | Used | Sign for billing |
|-|-|-|-|-|
| They gain more than a possible step back | `4900..5000+10 4000..4900+50 -*4 5240..5340+10` | 1,473 | 440 | A `reset` |
| They last for more than a week | `5000..5100+10 0..8000+20 9120..9220+10` | 8,240 | 4,220 | A `reset` |
| The meter is replaced meanwhile | `5000..5100+10 7000..7500+50 0..100+10` | 746 | about 320 | A `reset` |
| They're within one maximum of a rising count, or nearer than what's used meanwhile | `5000..5100+10 5150..5650+50 5220..5320+10` | 774 | 320 | A `reset` |
| Several meters come in turn, and gaps or standstills make time for the first jump and the last | `5000..5100+10 -*20 7000..7500+50 3000..3500+50 -*30 5830..5930+10` | 5,440 | 930 | A `reset` |
| Soon after an unrecorded replacement, they could be the old meter's | `3000..5000+20 0..580+20 6000..6004 700..1280+20` | 3,604 | about 3,300 | Only many `rejected` readings |
| The two counts cross, or come within a possible step of each other | `4845..5005+10 4662..5262+20 5325..5485+10 5622..6222+20 5805..5965+10 6582..7182+20` | 2,337 | about 2,860 | Only many `rejected` readings |

### True readings that are taken for a detour

| What happened | Example | Billed | Used | Sign for billing |
|-|-|-|-|-|
| A new meter passes the old count in a gap within a week, and gains at least as much there as before it | `460 480 500 0..260+20 -*12 520 540 560` | 100 | about 620 | Only many `rejected` readings |
| A reset lands on a value that the meter passed in an earlier gap | `0..1000+20 -*10 1220..5000+20 1100..2000+20` | 2,000 | about 5,900 | Only many `rejected` readings |
| Another register takes turns with the meter, and has more readings | `100..180+20 7000..7019 600..680+20 7020..7039 1100..1180+20` | 49 | 1,080 | Only many `rejected` readings |
| The batch begins in such a fault, and the counts tie, or one has a recorded reading | `7000..7009 100..380+20 7010..7019 600..880+20 7020..7029` | 29 | about 1,180 | Only many `rejected` readings |
| The meter's count appears just once | `7000..7004 100..480+20 7005..7009` | 9 | about 580 | Only many `rejected` readings |
| The batch begins and ends in a filler | `7777*5 100..480+20 7777*5 600..980+20 7777*5` | 0 | about 1,080 | Only many `rejected` readings |
| A filler has most of the readings, and the meter's come a few hours at a time | `100..180+20 7777*20 600..680+20 7777*20 1100..1180+20` | 0 | 1,080 | Only many `rejected` readings |

## What's proved

These hold for each meter, in every call of `meter_repair`, `meter_repair_with_exchanges` or `meter_repair_with_power_cuts`. A meter's readings are its recorded ones and those that it sent between them. As above, a drop has only its unmarked half hours to happen in, or one if all are marked.

**It isn't proved that the right readings are trusted.** Once a meter has an impossible step, the choice is only tested, apart from nines and recorded readings. A wrong choice can give a bill that's far out, and still meets every rule below.

Usage:

- Usage between two of a meter's trusted readings with no reset between them adds up to exactly their difference, plus one turn of the dial for each rollover.
- No half hour is negative or above the maximum of the meter then in place.
- A marked half hour that's `projected` is 0. So is one that's `spread`, unless its gap's unmarked half hours can't hold the energy.
- A `rollover` charges nothing to a marked half hour, unless its whole gap is marked. It then charges at most one half hour's maximum in all.
- An `unknown` cell is 0. So is the last of each row, which alone is `closing`.

Flags:

- A half hour is `measured` just when it has a trusted reading of one meter at each end, and no reset.
- Any other is `spread` just when it's in a gap between trusted readings of one meter, with no reset. So nothing is measured or spread across a recorded exchange.
- The rest are `projected`, or `unknown` if nothing in the row is measured or spread.
- A standstill that a reset ends is never `measured` or `spread`, from its first trusted reading on. Nor is one that's ended by an exchange with no trusted final reading.

Verdicts:

- A drop from one trusted reading to the next is a `rollover` if it's possible, and otherwise a `reset`. After `stopped` readings, the time is counted from the last of them. A meter's first trusted reading is `normal`.
- A recorded reading is trusted if its dial can show it, and is otherwise `missing` or `rejected`.
- If a meter has every reading, its dial can show them, and each step is possible, all of its half hours are measured.
- If each step between the readings that its dial can show is possible, none of them is a reset. They're all trusted, apart from repeats that an exchange leaves `stopped`.
- If any of those steps is impossible, every reading of all nines that the meter sent is `rejected`.
- A `stopped` reading repeats the last trusted one. Either the meter's next trusted reading is a reset, or it's exchanged without another.
- A reading is `missing` just when it was `meter_no_reading`, and `superseded` just when it's any other in an exchange's cell.

The call:

- A batch is refused just for a wrong size, a meter or slot that's out of range, or a bad record, and it's then left unchanged. The problem names the first of those, in that order, with the first bad row, column or record.
- The call ends, and no reading, meter, slot, record or mark can make it panic.

## Where the proofs stop

- **Memory.** Running out aborts the process, unless the call is inside `meter_TRY(&heap, …)`. In that case, call `meter_drop_Report` inside a `meter_TRY` with the same heap, or it corrupts memory. The report (two bytes for each cell and each record) is allocated before any cell changes. But each row also needs working memory, so an abort can still leave the rows above it converted.
- **The caller's C.** Pointers and sizes have to be true. Two things are checked at run time, and abort in the same way: cells that overlap another argument, and a byte given to `meter_Verdict_is_trusted` that isn't a verdict.
- **What was really used.** The proofs are about the readings that were trusted. All of the [rows that are billed wrongly](#rows-that-are-billed-wrongly) meet them.

## What's only tested

- Which readings are trusted from a meter that has an impossible step, including which of its repeats are `stopped` and which are `rejected`. That covers all of the rules for detours, and that an empty house is billed nothing for one.
- How the usual day is learned, and how closely estimates follow it.
- That marks don't change the verdicts, the flags or the unmarked projections unless they decide a drop, or the answer for a row with no half hour marked.

Nothing is proved about how long a call takes.

`stet prove --thorough` checks the proofs, and `stet test --thorough --scripts` runs all the tests.

The tests in `src/` have a file for each subject, such as `detours.tests` or `standstills.tests`, and [src/notation.tests](src/notation.tests) says how they write rows. Besides rows made by hand, they draw random ones with two faults that meet, and compare them with their true usage: a stuck register, a stopped meter or zeros that are interrupted, and another meter's readings beside a gap. They draw empty and quiet houses with bursts of nonsense too, as well as faults that recur, and meters that pass their old count after a reset. `meter.tests` draws rows with any faults, and checks that one with an impossible step is billed as though its nines were missing. It also draws rows of several meters, with true, missing and mistyped records, and checks that no meter's verdicts or exact total depend on another's, or on an exchange's cell. It repairs such rows with and without marks too, and compares the answers.

`test/hosts.sh` runs the callers in C:

- `batch_test` damages the readings of 20,000 simulated households, and compares the result with their true usage.
- `faults_test` does that for watt-hour registers and coarse ones (5 digits, at most 12 units a half hour). It puts a rollover or a replacement inside or beside a gap, spikes, noise, zeros, a stuck register or another meter's readings. Some of those pairs can't be told from something else, and it checks what's billed for them instead.
- `exchange_test` records an exchange inside a fortnight of silence, nines, zeros or a stuck register, or four days of another meter's readings, for 20,000 households on 4-digit kWh dials. Each month's bill has to be exact.
- `power_cut_test` marks a three-day cut at the start, inside or at the end of 20,000 households' months. Nothing may be charged for it, and a month with one inside has to be exact.
- `refusal_test` passes bad sizes, meters, slots and records, and a batch whose report doesn't fit in memory. It also shows how to use `meter_TRY`.

Nothing has been tried on real meters' data.

## Reading the code

[meter.stet](meter.stet) checks a batch, and [src/exchange.stet](src/exchange.stet) splits each row by meter. For each meter, [src/trust.stet](src/trust.stet) chooses the readings to trust, in stages that it lists at its top. [src/verdict.stet](src/verdict.stet) then names them, and [src/row.stet](src/row.stet) turns them into usage.

[NOTES.md](NOTES.md) has the rules that must always hold, and the finer ones that this page leaves out.
