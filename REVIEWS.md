# Reviews

## 2027-01-08, at 4f5e069

Two bugs were found, both in how readings are judged. None was found in what marks do.

Below, `-` is a missing reading, `5*700` is 700 readings of 5, and `10..19` is readings that rise by 1. `[9800/0]` is an exchange's final and first readings. Columns are half hours from midnight on a Monday, numbered from 0. A meter has 4 digits and a maximum of 100, unless it's a *kWh meter*, which has 5 digits and a maximum of 12.

### What was tried
All of it went through the released C library.
- The demo, and about 100 rows made by hand at the edges of the rules in NOTES.md.
- 200,000 months built from known usage, for busy, empty and daily-read houses on three dials. Each had one or two of 13 faults, and half had a rollover or a recorded exchange too. Another 32,000 were of an empty house with one burst of noise.
- 40,000 short rows with marks, records and extreme readings, against a model of the usual day in exact fractions. Every estimate was within one unit. Marks changed no verdict, flag or other projection, and one in the last column did nothing.
- Rows of a million columns, full of noise, resets, gaps or records. Each took under a second.

### Bugs
**1. A short burst of nonsense gets an empty house billed thousands of kWh, and its true readings rejected.**
- Input: a kWh meter's month of `20000*700 27000 27001 27002 55555 20000*785`, to `meter_repair`.
- Right answer: 0, with the four readings rejected. The register is back at 20000 after two hours, and stays there for 16 days. NOTES.md says that if a register "jumps away by more than the maximum and resumes its old count within a week, all that it sent in between is rejected". The program does give 0 if the 55555 is missing.
- What it did: it billed **14,555**. It trusted 27000 to 27002, and rejected every 20000 but the first. No reading is a `reset` or `stopped`, so the checks that the documents suggest don't find the row.
- Other inputs that break the same rule:
  - A household that leaves mid-month, on a kWh meter: `19300..19999 20000*336 23000 23001 23002 55555 20000*449` used 700, and is billed 4,152.
  - Plain noise, on 4 digits with a maximum of 12: `1379*700 9411 9423 1451 1701 2953 3664 5912 898 1379*781` used 0, and is billed 17,083. Of 2,000 such months with eight random readings, 43 were billed something.
  - The readings before the burst, on a kWh meter: `20000*700 55555 70000..70009 20000..20777` used 777, and is billed 1,488, with the first 700 readings rejected. This one does show a `reset`.

**2. A rise just over the maximum is taken as a reset, and some of its energy is lost.** This one is small.
- Input: `100 190 280 391 481 571`, which has one rise of 111.
- Right answer: 471 and no reset, which five half hours can hold. NOTES.md says that "one rise of up to twice the maximum costs a reading, and is spread over two half hours", and that it takes a steeper one to be a reset. Two half hours can't hold this one, though, so that sentence can't be kept in full either.
- What it did: `90 90 90p 90 90`, or 450, with a `reset` at 391. Likewise `100 120 140 321 341 361` is billed 100, and not 261.

### Known gaps, for the owner to decide
README.md or NOTES.md allows each of these, but each could hurt a customer or the utility. The worst are first.

1. **After a long gap, any drop is billed as a rollover, even in a marked power cut.** On these meters that takes 100 half hours, and on a kWh meter about six months. None of these shows a `reset`.
   - `5000 5020 5040 -*143 5039 5059 5079`, with columns 2 to 145 marked, is billed 9,999 for three days when the supply was off. With an unrecorded new meter's `0 20 40` at the end, the cut is billed 4,960. Should marked half hours count as time for a load?
   - One reading that's a little out is enough: `5000 5020 5040 -*143 4990 5060 5080` is billed 10,080, and not 80.
   - So are a dead meter's zeros, or nines over a replacement: `5000 5020 5040 -*143 0 0 0` is billed 5,000, and `5000 5020 5040 9999*143 0 20 40` is billed 5,040.
2. **Two lone readings can set a month's bill.** `100 -*47 4000 -*1440` is billed 120,900.
3. **A leap after a standstill is billed as a stuck register's.** These are on a kWh meter.
   - `20000*1487 27000 27000` is billed 7,000. One true reading after the leap doesn't undo that: `20000*1486 27000 27000 20000` is billed 7,005.
   - If the count is low enough for a new meter, coming back to it doesn't either. `5*700 7000..7003 5*785` is billed 6,998, with a `reset`, though with 13 in place of 5 it's billed 0. A day's gap stretches that to higher counts: `500*700 7000..7003 -*48 500..1236` is billed 7,288, and not 736.
4. **A power cut with true marks can still be charged** (the open question in NOTES.md). In `100 120 140*49 -*11 1100 1120`, with columns 50 to 61 marked, a register sticks for a day and catches up after a cut. That day is measured as 0, and all of its 960 goes into the cut, where the ticket asks for 0.
5. **A mistyped record is billed if it's within reach.** `5000 5020 5040 -*47 [9000/0] 20 40`, where 6000 was meant, is billed 3,000 too much, with no `reset`.
6. **An empty house can get projected usage.** `100 120 140*100 0 20 40` is billed 2,000 for its standstill, whose repeats are `stopped`. A kWh meter that's fitted at 0 and never moves, as in `[-/0] 0*699 70000..70003 0*785`, is billed 1,488 from four of another meter's readings.
7. **Some rows are billed too low, with no `reset`.**
   - A power cut lowers a daily-read meter's projections. `0 -*47 960 -*47 960 -*47 1920 -*48`, with its second day marked, gets 640 for its last day, and not 960.
   - A replacement at a low count passes for a detour. `460 480 500 0 20 40 60 -*24 560 580 600` is billed 140, and not about 660.
