// Turns one meter's readings into usage, in place.

import ./calendar { Slot }
import ./pattern { Pattern }
import ./power_cut
import ./register { MaxUsage, Register }
import ./trust
import ./verdict {
  Recorded, Verdict, difference, explains_jumps, is_span, is_step, judge, names_missing,
  only_repeats_are_stopped, stands_until_removal, stands_until_reset, trusts_no_stopped_repeat,
  trusts_no_unconfirmed_repeat,
}

// Where a half hour's usage came from.
pub type Flag =
  // It's the difference of trusted readings at its two ends.
  | measured
  // An estimate: its share of a gap whose total is known exactly.
  | spread
  // An estimate from the usual day alone, across a reset or outside the trusted readings.
  | projected
  // The row has nothing to estimate it from, so it's left at 0.
  | unknown
  // The last column, whose reading only closes the half hour before. It's left at 0.
  | closing

// Says that the usage between two trusted readings is their difference, unless there's a reset.
pub spec fn adds_up(
  register: Register,
  readings: [Int],
  verdicts: [Verdict],
  usage: [Int],
) -> Bool {
  every to in 0..=usage.size {
    every from in 0..to {
      if is_span(verdicts, from, to) and verdicts[to] is not :reset {
        to < readings.size
          and usage[from..to].sum() == difference(register, readings[from], readings[to])
      }
    }
  }
}

// Says that a half hour is called measured just when one register gave trusted readings at its
// ends.
pub spec fn names_measured_and_closing(verdicts: [Verdict], flags: [Flag]) -> Bool {
  every at, flag in flags {
    (flag is :measured) == (is_span(verdicts, at, at + 1) and verdicts[at + 1] is not :reset)
      and (flag is :closing) == (at == verdicts.size - 1)
  }
}

// Says that one register gave the readings at from and to, which are successive trusted ones.
spec fn is_exact_span(verdicts: [Verdict], from: Int, to: Int) -> Bool {
  is_span(verdicts, from, to) and verdicts[to] is not :reset
}

spec fn is_in_exact_span(verdicts: [Verdict], at: Int) -> Bool {
  any to in at + 1..verdicts.size {
    any from in 0..=at { is_exact_span(verdicts, from, to) }
  }
}

// Says that some usage before the column end is known, so there's something to estimate from.
pub spec fn has_evidence(verdicts: [Verdict], end: Int) -> Bool {
  any to in 0..end {
    any from in 0..to { is_exact_span(verdicts, from, to) }
  }
}

// Says that an estimate is called spread just when it's part of an exact total. Any other is
// projected, or unknown just when the row has no exact total at all.
pub spec fn names_estimates(verdicts: [Verdict], flags: [Flag], row_has_evidence: Bool) -> Bool {
  every at, flag in flags {
    (flag is :measured | :spread) == is_in_exact_span(verdicts, at)
      and if flag is :projected | :unknown { (flag is :projected) == row_has_evidence }
  }
}

// Says that a standstill which a reset ends is never called measured or spread.
pub spec fn doubts_standstills(readings: [Int], verdicts: [Verdict], flags: [Flag]) -> Bool {
  every to in 0..flags.size {
    every from in 0..to {
      if stands_until_reset(readings, verdicts, from, to) {
        every at in from..to { flags[at] is not :measured | :spread }
      }
    }
  }
}

// Says the same of one that an exchange ends, if no final reading is trusted.
pub spec fn doubts_unconfirmed_standstill(
  readings: [Int],
  recorded: Recorded,
  verdicts: [Verdict],
  flags: [Flag],
) -> Bool {
  every from in 0..flags.size {
    if stands_until_removal(readings, recorded, verdicts, from) {
      every at in from..flags.size { flags[at] is not :measured | :spread }
    }
  }
}

pub spec fn blanks_are_zero(usage: [Int], flags: [Flag]) -> Bool {
  flags.size <= usage.size and every at, flag in flags {
    if flag is :unknown | :closing { usage[at] == 0 }
  }
}

// Says that nothing is projected into a power cut.
spec fn projects_around_cuts(marks: [u8], usage: [Int], flags: [Flag]) -> Bool {
  flags.size <= min(marks.size, usage.size) and every at, flag in flags {
    if flag is :projected and marks[at] != 0 { usage[at] == 0 }
  }
}

// Says that a power cut gets none of a gap's energy, unless the gap's other half hours are full.
spec fn spreads_around_cuts(
  register: Register,
  marks: [u8],
  verdicts: [Verdict],
  usage: [Int],
) -> Bool {
  usage.size <= marks.size and every to in 0..=usage.size {
    every from in 0..to {
      if is_exact_span(verdicts, from, to) {
        power_cut.fills_unmarked_first(marks[from..to], register.max_usage, usage[from..to])
      }
    }
  }
}

pub spec fn is_faultless(register: Register, readings: [Int]) -> Bool {
  every reading in readings { 0 <= reading < register.dial_size } and every at in 1..readings.size {
    difference(register, readings[at - 1], readings[at]) <= register.max_usage
  }
}

// Says that a reading is trusted, or is a repeat that an exchange may have ended.
spec fn is_counted(verdict: Verdict, recorded: Recorded) -> Bool {
  verdict.is_trusted() or (recorded.final and verdict is :stopped)
}

// Says that each reading that the dial can show is counted, and that none is a reset.
pub spec fn counts_all_shown(
  register: Register,
  readings: [Int],
  recorded: Recorded,
  verdicts: [Verdict],
) -> Bool {
  verdicts.size == readings.size and every at, each in verdicts {
    each is not :reset and is_counted(each, recorded) == register.can_show(readings[at])
  }
}

// Says that each reading of all nines that was sent is rejected.
pub spec fn rejects_nines(
  register: Register,
  readings: [Int],
  recorded: Recorded,
  verdicts: [Verdict],
) -> Bool {
  verdicts.size == readings.size and every at, each in verdicts {
    if readings[at] == register.dial_size - 1 and not recorded.covers(at, readings.size) {
      each is :rejected
    }
  }
}

// Says that a recorded reading is trusted if the dial can show it, and otherwise missing or
// rejected.
pub spec fn trusts_recorded(
  register: Register,
  readings: [Int],
  recorded: Recorded,
  verdicts: [Verdict],
) -> Bool {
  verdicts.size == readings.size and every at, each in verdicts {
    if recorded.covers(at, readings.size) {
      if register.can_show(readings[at]) { each.is_trusted() } else { each is :missing | :rejected }
    }
  }
}

// All that NOTES.md promises of one meter's verdicts.
pub spec fn is_assessed(
  register: Register,
  readings: [Int],
  marks: [u8],
  recorded: Recorded,
  verdicts: [Verdict],
) -> Bool {
  explains_jumps(register, readings, marks, verdicts)
    and names_missing(readings, verdicts)
    and not verdicts.has(:superseded)
    and only_repeats_are_stopped(readings, recorded, verdicts)
    and trusts_no_stopped_repeat(readings, verdicts)
    and trusts_no_unconfirmed_repeat(readings, recorded, verdicts)
    and trusts_recorded(register, readings, recorded, verdicts)
    and if is_faultless(register, readings) {
      every each in verdicts { each.is_trusted() }
    }
    and if trust.only_has_gaps(register, readings, marks) {
      counts_all_shown(register, readings, recorded, verdicts)
    } else {
      rejects_nines(register, readings, recorded, verdicts)
    }
}

// All that NOTES.md promises of one meter's usage, given its verdicts.
pub spec fn is_converted(
  register: Register,
  readings: [Int],
  marks: [u8],
  recorded: Recorded,
  verdicts: [Verdict],
  row_has_evidence: Bool,
  usage: [Int],
  flags: [Flag],
) -> Bool {
  usage.size == readings.size
    and flags.size == readings.size
    and adds_up(register, readings, verdicts, usage)
    and every amount in usage { 0 <= amount <= register.max_usage }
    and names_measured_and_closing(verdicts, flags)
    and names_estimates(verdicts, flags, row_has_evidence)
    and doubts_standstills(readings, verdicts, flags)
    and doubts_unconfirmed_standstill(readings, recorded, verdicts, flags)
    and blanks_are_zero(usage, flags)
    and projects_around_cuts(marks, usage, flags)
    and spreads_around_cuts(register, marks, verdicts, usage)
}

// All that NOTES.md promises of a row that has no recorded exchange.
pub spec fn is_repaired(
  register: Register,
  readings: [Int],
  marks: [u8],
  usage: [Int],
  verdicts: [Verdict],
  flags: [Flag],
) -> Bool {
  row_has_evidence = has_evidence(verdicts, verdicts.size)
  is_assessed(register, readings, marks, Recorded {}, verdicts)
    and is_converted(
      register,
      readings,
      marks,
      Recorded {},
      verdicts,
      row_has_evidence,
      usage,
      flags,
    )
}

// Replaces each reading with the usage in the half hour that it begins.
pub fn repair(
  register: Register,
  slots: [Slot],
  marks: [u8],
  edit cells: [Int],
) -> (List<Verdict>, List<Flag>) {
  require cells.size == slots.size, marks.size == slots.size
  claim is_repaired(register, old cells, marks, cells, result.0, result.1)

  verdicts = assess(register, cells, marks, Recorded {})
  var pattern = Pattern()
  learn(register, slots, cells, verdicts, edit pattern)
  flags = convert(register, slots, marks, verdicts, pattern, edit cells)
  (verdicts, flags)
}

pub fn assess(
  register: Register,
  readings: [Int],
  marks: [u8],
  recorded: Recorded,
) -> List<Verdict> {
  require marks.size == readings.size
  claim is_assessed(register, readings, marks, recorded, result)

  trusted = trust.choose(register, readings, marks, recorded)
  verdicts = judge(register, readings, marks, trusted, recorded)
  proof gaps_are_not_resets(register, readings, marks, recorded, verdicts)
  verdicts
}

// A row is cut into stretches at its trusted readings.
fn ends_stretch(verdicts: [Verdict], column: Int) -> Bool {
  require 0 <= column < verdicts.size

  verdicts[column].is_trusted() or column == verdicts.size - 1
}

fn has_known_total(verdicts: [Verdict], from: Int, to: Int) -> Bool {
  require 0 <= from < to < verdicts.size

  verdicts[from].is_trusted() and verdicts[to] is :normal | :rollover
}

// Adds a meter's exact totals to the usual day.
pub fn learn(
  register: Register,
  slots: [Slot],
  readings: [Int],
  verdicts: [Verdict],
  edit pattern: Pattern,
) {
  require readings.size == slots.size
  proved require verdicts.size == readings.size
  proved require every at, each in verdicts {
    not each.is_trusted() or register.can_show(readings[at])
  }

  proved require pattern.half_hours_seen() + readings.size <= Size.largest()
  claim pattern.half_hours_seen() <= (old pattern).half_hours_seen() + max(readings.size - 1, 0)
  claim pattern.is_empty()
    == ((old pattern).is_empty() and not has_evidence(verdicts, verdicts.size))

  var from = 0
  for to in 1..readings.size {
    invariant 0 <= from < to and every at in from + 1..to { not verdicts[at].is_trusted() }
    invariant from == 0 or ends_stretch(verdicts, from)

    // Every exact total is observed, which is what tells projected usage from unknown.
    invariant pattern.is_empty() == ((old pattern).is_empty() and not has_evidence(verdicts, to))

    if not ends_stretch(verdicts, to) { continue }
    if has_known_total(verdicts, from, to) {
      pattern.observe(slots[from..to], register.distance(readings[from], readings[to]))
    }

    from = to
  }
}

pub fn convert(
  register: Register,
  slots: [Slot],
  marks: [u8],
  verdicts: [Verdict],
  pattern: Pattern,
  edit cells: [Int],
) -> List<Flag> {
  require cells.size == slots.size, marks.size == slots.size
  proved require explains_jumps(register, cells, marks, verdicts)
  proved require if has_evidence(verdicts, verdicts.size) { not pattern.is_empty() }
  claim adds_up(register, old cells, verdicts, cells)
  claim every amount in cells { 0 <= amount <= register.max_usage }
  claim result.size == cells.size and names_measured_and_closing(verdicts, result)
  claim names_estimates(verdicts, result, not pattern.is_empty()) and blanks_are_zero(cells, result)
  claim projects_around_cuts(marks, cells, result)
  claim spreads_around_cuts(register, marks, verdicts, cells)

  if cells.is_empty() { return [] }

  var flags = List<Flag>(), from = 0
  for to in 1..cells.size {
    invariant 0 <= from < to and every at in from + 1..to { not ends_stretch(verdicts, at) }

    invariant from == 0 or ends_stretch(verdicts, from)

    // The cells before from hold usage, and the rest still hold readings.
    invariant adds_up(register, old cells, verdicts, cells[..from])
    invariant every at in from..cells.size { cells[at] == (old cells)[at] }
    invariant every amount in cells[..from] { 0 <= amount <= register.max_usage }
    invariant flags.size == from and names_measured_and_closing(verdicts, flags)
    invariant names_estimates(verdicts, flags, not pattern.is_empty())
      and blanks_are_zero(cells, flags)
    invariant spreads_around_cuts(register, marks, verdicts, cells[..from])

    if not ends_stretch(verdicts, to) { continue }
    total = if has_known_total(verdicts, from, to) {
      some(register.distance(cells[from], cells[to]))
    } else {
      none
    }

    spec done = cells[..from]
    flag = fill(
      total,
      pattern,
      slots[from..to],
      marks[from..to],
      register.max_usage,
      edit cells[from..to],
    )

    // Most stretches are one half hour, and push is much cheaper for those.
    if to == from + 1 { flags.push(flag) } else { flags.grow_to(to, flag) }
    proof next_stretch_adds_up(register, old cells, verdicts, done, cells[from..to])
    from = to
  }

  cells[from] = 0
  flags.push(:closing)
  flags
}

// Writes the usage for one stretch, and returns where it came from.
fn fill(
  total: Int?,
  pattern: Pattern,
  slots: [Slot],
  marks: [u8],
  max_usage: MaxUsage,
  edit usage: [Int],
) -> Flag {
  require usage.size == slots.size, marks.size == slots.size, usage.size > 0
  proved require total is none or not pattern.is_empty()
  proved require if total is some(energy) { 0 <= energy <= usage.size * max_usage }
  claim if total is some(energy) { usage.sum() == energy }
  claim every amount in usage { 0 <= amount <= max_usage }
  claim total is none or power_cut.fills_unmarked_first(marks, max_usage, usage)
  claim if total is none {
    every at, mark in marks { mark == 0 or usage[at] == 0 }
  }

  claim match result {
    :measured => total is not none and usage.size == 1
    :spread => total is not none and usage.size != 1
    :projected => total is none and not pattern.is_empty()
    :unknown => total is none and pattern.is_empty() and every amount in usage { amount == 0 }
    :closing => false
  }

  match total {
    some(energy) if usage.size == 1 => {
      usage[0] = energy
      :measured
    }
    some(energy) => {
      power_cut.spread_around(marks, energy, pattern, slots, max_usage, edit usage)
      :spread
    }
    none if pattern.is_empty() => {
      usage.fill(0)
      :unknown
    }
    none => {
      power_cut.project_around(marks, pattern, slots, max_usage, edit usage)
      :projected
    }
  }
}

proof fn gaps_are_not_resets(
  register: Register,
  readings: [Int],
  marks: [u8],
  recorded: Recorded,
  verdicts: [Verdict],
) {
  require explains_jumps(register, readings, marks, verdicts),
    only_repeats_are_stopped(readings, recorded, verdicts)

  spec all_accepted = every at, each in verdicts {
    each.is_accepted() == register.can_show(readings[at])
  }

  claim if trust.only_has_gaps(register, readings, marks) and all_accepted {
    counts_all_shown(register, readings, recorded, verdicts)
  }

  if verdicts.find(:reset) is some(to)
      and verdicts[..to].find_last_where(each => each.is_accepted()) is some(from) {
    prove is_step(verdicts, from, to)
  }
}

proof fn next_stretch_adds_up(
  register: Register,
  readings: [Int],
  verdicts: [Verdict],
  done: [Int],
  stretch: [Int],
) {
  spec end = done.size + stretch.size

  require adds_up(register, readings, verdicts, done),
    end < readings.size,
    verdicts.size == readings.size
  require done.size == 0 or verdicts[done.size].is_trusted()
  require every at in done.size + 1..end { not verdicts[at].is_trusted() }
  require if is_span(verdicts, done.size, end) and verdicts[end] is not :reset {
    stretch.sum() == difference(register, readings[done.size], readings[end])
  }

  claim adds_up(register, readings, verdicts, done + stretch)
}

// A bill between any two trusted readings of one register, however far apart, is what the dial
// says: their difference, and one turn for each rollover.
pub proof fn bill_matches_dial(
  register: Register,
  readings: [Int],
  marks: [u8],
  usage: [Int],
  verdicts: [Verdict],
  from: Int,
  to: Int,
) {
  require explains_jumps(register, readings, marks, verdicts),
    adds_up(register, readings, verdicts, usage)
  require usage.size == readings.size
  require 0 <= from <= to < readings.size, verdicts[from].is_trusted(), verdicts[to].is_trusted()
  require every at in from + 1..=to { verdicts[at] is not :reset }
  claim usage[from..to].sum()
    == readings[to]
      - readings[from]
      + verdicts[from + 1..to + 1].count_of(:rollover) * register.dial_size
  decreases to - from

  if from < to {
    previous = previous_trusted(verdicts, from, to)
    bill_matches_dial(register, readings, marks, usage, verdicts, from, previous)
    prove is_span(verdicts, previous, to)
    prove usage[previous..to].sum() == difference(register, readings[previous], readings[to])
    prove verdicts[previous + 1..to].count_of(:rollover) == 0
  }
}

spec fn previous_trusted(verdicts: [Verdict], from: Int, to: Int) -> Int {
  require 0 <= from < to < verdicts.size, verdicts[from].is_trusted()
  claim from <= result < to and verdicts[result].is_trusted()
  claim every at in result + 1..to { not verdicts[at].is_trusted() }

  if verdicts[to - 1].is_trusted() { to - 1 } else { previous_trusted(verdicts, from, to - 1) }
}

// A rollover charges nothing to a power cut. If its whole gap is marked, the marks are wrong, and
// it still charges no more than one half hour can hold.
pub proof fn rollover_spares_cut(
  register: Register,
  readings: [Int],
  marks: [u8],
  usage: [Int],
  verdicts: [Verdict],
  from: Int,
  to: Int,
) {
  require explains_jumps(register, readings, marks, verdicts),
    adds_up(register, readings, verdicts, usage)
  require usage.size == readings.size, every amount in usage { amount >= 0 }
  require spreads_around_cuts(register, marks, verdicts, usage)
  require is_span(verdicts, from, to), verdicts[to] is :rollover
  claim if marks[from..to].has(0) {
    every at in from..to { marks[at] == 0 or usage[at] == 0 }
  } else {
    usage[from..to].sum() <= register.max_usage
  }

  power_cut.overflow_is_last_resort(marks[from..to], register.max_usage, usage[from..to])
}
