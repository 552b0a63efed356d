# Reviews

## 2027-01-08, at 4f5e069

Two bugs were found, both in how readings are judged. None was found in what marks do.

Below, `-` is a missing reading, `5*700` is 700 readings of 5, and `10..19` is readings that rise by 1. `[9800/0]` is an exchange's final and first readings. Columns are half hours from midnight on a Monday, numbered from 0. A meter has 4 digits and a maximum of 100, unless it's a *kWh meter*, which has 5 digits and a maximum of 12.

### What was tried
All of it went through the released C library.
- The demo, and about 100 rows made by hand at the edges of the rules in NOTES.md.
- 200,000 months built from known usage, for busy, empty and daily-read houses on three dials. Each had one or two of 13 faults, and half had a rollover or a recorded exchange too. Another 32,000 were of an empty house with one burst of noise.
- 40,000 short rows with marks, records and extreme readings, against a model of the usual day in exact fractions. Every estimate was within one unit. Marks changed no verdict, flag or other projection, and one in the last column did nothing.
- Rows of a million columns, full of noise, resets, gaps or records. Each took under a second.

### Bugs
**1. A short burst of nonsense gets an empty house billed thousands of kWh, and its true readings rejected.**
- Input: a kWh meter's month of `20000*700 27000 27001 27002 55555 20000*785`, to `meter_repair`.
- Right answer: 0, with the four readings rejected. The register is back at 20000 after two hours, and stays there for 16 days. NOTES.md says that if a register "jumps away by more than the maximum and resumes its old count within a week, all that it sent in between is rejected". The program does give 0 if the 55555 is missing.
- What it did: it billed **14,555**. It trusted 27000 to 27002, and rejected every 20000 but the first. No reading is a `reset` or `stopped`, so the checks that the documents suggest don't find the row.
- Other inputs that break the same rule:
  - A household that leaves mid-month, on a kWh meter: `19300..19999 20000*336 23000 23001 23002 55555 20000*449` used 700, and is billed 4,152.
  - Plain noise, on 4 digits with a maximum of 12: `1379*700 9411 9423 1451 1701 2953 3664 5912 898 1379*781` used 0, and is billed 17,083. Of 2,000 such months with eight random readings, 43 were billed something.
  - The readings before the burst, on a kWh meter: `20000*700 55555 70000..70009 20000..20777` used 777, and is billed 1,488, with the first 700 readings rejected. This one does show a `reset`.

**2. A rise just over the maximum is taken as a reset, and some of its energy is lost.** This one is small.
- Input: `100 190 280 391 481 571`, which has one rise of 111.
- Right answer: 471 and no reset, which five half hours can hold. NOTES.md says that "one rise of up to twice the maximum costs a reading, and is spread over two half hours", and that it takes a steeper one to be a reset. Two half hours can't hold this one, though, so that sentence can't be kept in full either.
- What it did: `90 90 90p 90 90`, or 450, with a `reset` at 391. Likewise `100 120 140 321 341 361` is billed 100, and not 261.

### Known gaps, for the owner to decide
README.md or NOTES.md allows each of these, but each could hurt a customer or the utility. The worst are first.

1. **After a long gap, any drop is billed as a rollover, even in a marked power cut.** On these meters that takes 100 half hours, and on a kWh meter about six months. None of these shows a `reset`.
   - `5000 5020 5040 -*143 5039 5059 5079`, with columns 2 to 145 marked, is billed 9,999 for three days when the supply was off. With an unrecorded new meter's `0 20 40` at the end, the cut is billed 4,960. Should marked half hours count as time for a load?
   - One reading that's a little out is enough: `5000 5020 5040 -*143 4990 5060 5080` is billed 10,080, and not 80.
   - So are a dead meter's zeros, or nines over a replacement: `5000 5020 5040 -*143 0 0 0` is billed 5,000, and `5000 5020 5040 9999*143 0 20 40` is billed 5,040.
2. **Two lone readings can set a month's bill.** `100 -*47 4000 -*1440` is billed 120,900.
3. **A leap after a standstill is billed as a stuck register's.** These are on a kWh meter.
   - `20000*1487 27000 27000` is billed 7,000. One true reading after the leap doesn't undo that: `20000*1486 27000 27000 20000` is billed 7,005.
   - If the count is low enough for a new meter, coming back to it doesn't either. `5*700 7000..7003 5*785` is billed 6,998, with a `reset`, though with 13 in place of 5 it's billed 0. A day's gap stretches that to higher counts: `500*700 7000..7003 -*48 500..1236` is billed 7,288, and not 736.
4. **A power cut with true marks can still be charged** (the open question in NOTES.md). In `100 120 140*49 -*11 1100 1120`, with columns 50 to 61 marked, a register sticks for a day and catches up after a cut. That day is measured as 0, and all of its 960 goes into the cut, where the ticket asks for 0.
5. **A mistyped record is billed if it's within reach.** `5000 5020 5040 -*47 [9000/0] 20 40`, where 6000 was meant, is billed 3,000 too much, with no `reset`.
6. **An empty house can get projected usage.** `100 120 140*100 0 20 40` is billed 2,000 for its standstill, whose repeats are `stopped`. A kWh meter that's fitted at 0 and never moves, as in `[-/0] 0*699 70000..70003 0*785`, is billed 1,488 from four of another meter's readings.
7. **Some rows are billed too low, with no `reset`.**
   - A power cut lowers a daily-read meter's projections. `0 -*47 960 -*47 960 -*47 1920 -*48`, with its second day marked, gets 640 for its last day, and not 960.
   - A replacement at a low count passes for a detour. `460 480 500 0 20 40 60 -*24 560 580 600` is billed 140, and not about 660.

## 2027-01-08, at fd14578

A second review of the same code found two more bugs, again in how readings are judged. The notation is as above, and `0..80+40` is readings that rise by 40.

### What was tried
All of it went through the released C library.
- 132,000 months built from known usage, for four kinds of household on five kinds of meter. The faults included replayed, swapped and reversed days, flipped bits, wrong scales, a second register's readings, and noise or zeros scattered over the month. Another 12,000 had a stuck day and five gaps.
- About 60 rows made by hand, including a fault that comes twice, records that are dated wrongly or given twice, and wrong digits or maximums.

Nothing was wrong in these:
- README.md's way of keeping totals exact between batches, on 3,000 months with one fault each, billed daily.
- 2,000 rows with a known usual day, and a gap over a clock change and a holiday. Every estimate was exact.
- Eight threads at once, with and without `meter_TRY`, reports freed on another thread, a batch against its rows one at a time, empty batches with null pointers, and about 2,000 limits on the heap. Memory didn't grow.

### Bugs
**1. A short fault at one rollover, and a small gap before the next, lose a whole turn of the dial.**
- Input: `9000..9840+40 9840*4 40..9800+40 -*2 9920 9960`, to `meter_repair`. The house uses 40 in every half hour. Its register sticks for two hours as it rolls over, and five days later two readings are missed.
- Right answer: 10,960, which is 274 half hours of 40. The 245 readings from 40 to 9800 are all true, and each is a possible step from the one before. The program does give 10,960 with either fault alone.
- What it did: it billed **960**, and rejected those 245 readings. No reading is a `reset` or `stopped`, and the five days are flagged `spread`, as shares of an exact total of 80. It's also billed 960 with `0*4` in place of `9840*4`.
- NOTES.md's rule on outages and detours can be read to allow this. But it names just one case that's billed too low with no `reset`, a replacement at a low count, and this meter was never replaced.
- How often: of 4,000 months at about 40 a half hour, with one stuck day and five six-hour gaps at random places, 69 lost a turn, all with no `reset`. At 32 a half hour, 43 did. At 20, where a turn takes over a week, none did.

**2. An empty house that gets another meter's readings twice is billed for that meter's usage in between, and more.**
- Input: a kWh meter's month of `20000*300 23000..23003 20000*800 23800..23803 20000*381`, to `meter_repair`. Those are two spells of two hours, 17 days apart.
- Right answer: 0, with the eight readings rejected. Each time, the register "jumps away by more than the maximum and resumes its old count within a week", so NOTES.md has both spells rejected. The program does give 0 with either spell alone.
- What it did: it billed **3,803**. It trusted all eight, and rejected 1,099 true readings. It does show a `reset`. Three readings in each spell are enough, and unlike the first review's bug 1, it takes no other nonsense.
- Other inputs that break the same rule, on a kWh meter:
  - A count that's far out of reach: `20000*300 70000..70003 20000*800 70800..70803 20000*381` used 0, and is billed 805.
  - A household that's away for 17 days: `19700..19999 20000*100 23000..23003 20000*600 23600..23603 20000*100 20001..20381` used 681, and is billed 1,375.

### Known gaps, for the owner to decide
The rules in README.md or NOTES.md allow each of these, and the first review doesn't list them. The worst are first.

1. **A batch that begins in a recurring fault is billed from the fault, with no `reset`.** The true readings are taken as the detours.
   - A kWh meter's month is `20000..21488`, but from 23:00 to 01:00 each night, its five readings come from another register, as 70000 plus an eighth of the column. It's billed 186, and not 1,488, with all 1,333 true readings rejected. With the same fault at midday, the bill is exact.
   - The day `7777*3 100..940+20 7777*3` is billed 0.
2. **An unrecorded replacement can lose days of true readings at any count, with no `reset`.** NOTES.md only warns of a low one.
   - `5000..6000+20 0..5940+20 -*5 6060..7000+20` is replaced at 6000, on a dial of 10,000. It's billed 2,000, and not about 8,000.
   - The gap can come first, if the new meter isn't at 0: `0..1000+20 -*10 1220..5000+20 1100..2000+20` is billed 2,000, and not about 5,900.
3. **Three readings that are 1 low get a holiday charged.** On a kWh meter, `19300..19999 20000*400 19999*3 20000*386` is billed 958, and not 700. The dip is a `reset`, so the eight idle days before it are projected, though the register comes back. With a deeper dip, to 19987, the bill is exact.
4. **A record with true readings and the wrong date is billed wrongly.** Each of these shows a `reset`, but in the second it's only in the report's `exchanges`.
   - Dated a day and a half early, in a gap: `4000..5000+20 [6480/0] -*69 6420 6440 6460 0..1000+20` is billed 8,500, and not 3,480.
   - Dated a day early, with no gap: `4000..5000+20 [5980/0] 5040..5960+20 0..1000+20` is billed 2,020, and not 2,980.
