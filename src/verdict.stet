// Names what explains each reading. Its claims hold whichever readings it's asked to trust.

import ./register { Register }

// Put this where a reading didn't arrive.
export const no_reading = -1

// What was decided about a reading. The first three cases are trusted.
pub type Verdict =
  // It's a meter's first trusted reading, or a possible rise from the last one.
  | normal
  // It's below the last trusted reading, and going around the dial implies a possible load.
  | rollover
  // No possible load leads here from the last trusted or stopped reading, so the meter was reset or
  // replaced.
  | reset
  // It didn't arrive.
  | missing
  // It's nonsense, or a stale repeat.
  | rejected
  // It repeats the last trusted reading before a reset, or before an exchange with no trusted final
  // reading, so the meter may have stopped counting.
  | stopped
  // It's in the cell of a recorded exchange, so it could be either meter's.
  | superseded

export fn Verdict.is_trusted(self) -> Bool {
  // Other claims rely on this meaning.
  claim result == (self is not :missing | :rejected | :stopped | :superseded)

  match self {
    :normal | :rollover | :reset => true
    :missing | :rejected | :stopped | :superseded => false
  }
}

// Which ends of a meter's readings come from the record of an exchange. A reading there may still
// be missing.
pub data Recorded { first: Bool = false, final: Bool = false }

// Says whether a position, among size of them, is at a recorded end.
pub fn Recorded.covers(self, at: Int, size: Size) -> Bool {
  // Other claims rely on this meaning.
  claim result == ((at == 0 and @first) or (at + 1 == size and @final))

  (@first and at == 0) or (@final and at == size - 1)
}

// Says that from and to are trusted readings, with no other between them.
pub spec fn is_span(verdicts: [Verdict], from: Int, to: Int) -> Bool {
  0 <= from < to < verdicts.size
    and verdicts[from].is_trusted()
    and verdicts[to].is_trusted()
    and every at in from + 1..to { not verdicts[at].is_trusted() }
}

// Says that a reading is taken as what the register showed, even if it had stopped counting.
pub spec fn Verdict.is_accepted(self) -> Bool { self is not :missing | :rejected | :superseded }

// Says that from and to are trusted or stopped readings, with no other between them.
pub spec fn is_step(verdicts: [Verdict], from: Int, to: Int) -> Bool {
  0 <= from < to < verdicts.size
    and verdicts[from].is_accepted()
    and verdicts[to].is_accepted()
    and every at in from + 1..to { not verdicts[at].is_accepted() }
}

// The difference of two readings, allowing for rollover.
pub spec fn difference(register: Register, from: Int, to: Int) -> Int {
  to - from + if to < from { register.dial_size } else { 0 }
}

// Says that the meter could have carried the load between the readings in two columns. A drop has
// only the half hours that aren't marked as a power cut, or one if they all are.
pub spec fn is_possible_step(
  register: Register,
  readings: [Int],
  marks: [u8],
  from: Int,
  to: Int,
) -> Bool {
  if not 0 <= from < to < min(readings.size, marks.size) { return false }

  is_drop = readings[to] < readings[from]
  half_hours = if is_drop { max(marks[from..to].count_of(0), 1) } else { to - from }
  difference(register, readings[from], readings[to]) <= half_hours * register.max_usage
}

pub inline fn can_step(
  register: Register,
  readings: [Int],
  marks: [u8],
  from: Int,
  to: Int,
) -> Bool {
  proved require 0 <= from < to < readings.size, marks.size == readings.size
  proved require register.can_show(readings[from]), register.can_show(readings[to])
  claim result == is_possible_step(register, readings, marks, from, to)

  is_drop = readings[to] < readings[from]
  half_hours = if is_drop { max(marks[from..to].count(mark => mark == 0), 1) } else { to - from }
  register.can_reach(readings[from], readings[to], half_hours)
}

// Says that a jump is a reset just when its load is impossible, and a rollover just when it's any
// other drop. A stopped meter's jump is timed from its last repeat, and is always a reset.
pub spec fn explains_jumps(
  register: Register,
  readings: [Int],
  marks: [u8],
  verdicts: [Verdict],
) -> Bool {
  verdicts.size == readings.size
    and every at, verdict in verdicts {
      if verdict.is_trusted() { 0 <= readings[at] < register.dial_size }
    }
    and every at, verdict in verdicts {
      if verdict is :rollover | :reset {
        any before in 0..at { verdicts[before].is_trusted() }
      }
    }
    and every to in 0..readings.size {
      every from in 0..to {
        if is_span(verdicts, from, to) and verdicts[to] is not :reset {
          is_step(verdicts, from, to)
        }
      }
    }
    and every to in 0..readings.size {
      every from in 0..to {
        if is_step(verdicts, from, to) {
          is_possible = is_possible_step(register, readings, marks, from, to)
          (verdicts[to] is :reset) == (not is_possible)
            and (verdicts[to] is :rollover) == (is_possible and readings[to] < readings[from])
        }
      }
    }
}

// Says that from is the last trusted reading of a meter whose final one is missing or rejected.
spec fn is_last_before_removal(recorded: Recorded, verdicts: [Verdict], from: Int) -> Bool {
  recorded.final
    and is_last_trusted(verdicts, from)
    and not verdicts[verdicts.size - 1].is_accepted()
}

// Says that a stopped reading repeats the trusted one before it, and that what comes next is a
// reset, or an exchange with no trusted final reading.
pub spec fn only_repeats_are_stopped(
  readings: [Int],
  recorded: Recorded,
  verdicts: [Verdict],
) -> Bool {
  verdicts.size == readings.size and every at, verdict in verdicts {
    if verdict is :stopped {
      any to in at + 1..verdicts.size {
        any from in 0..at {
          is_span(verdicts, from, to) and verdicts[to] is :reset and readings[at] == readings[from]
        }
      }
        or any from in 0..at {
          is_last_before_removal(recorded, verdicts, from) and readings[at] == readings[from]
        }
    }
  }
}

// Says that the register isn't seen to move from the trusted reading at from until a reset at to.
pub spec fn stands_until_reset(readings: [Int], verdicts: [Verdict], from: Int, to: Int) -> Bool {
  0 <= from < to < min(readings.size, verdicts.size)
    and verdicts[from].is_trusted()
    and verdicts[to] is :reset
    and every at in from..to {
      not verdicts[at].is_trusted() or readings[at] == readings[from]
    }
}

// Says that of a standstill which a reset ends, only the first reading is trusted.
pub spec fn trusts_no_stopped_repeat(readings: [Int], verdicts: [Verdict]) -> Bool {
  every to in 0..verdicts.size {
    every from in 0..to {
      if stands_until_reset(readings, verdicts, from, to) { is_span(verdicts, from, to) }
    }
  }
}

// Says that the register isn't seen to move from the trusted reading at from until it's removed,
// with no trusted final reading.
pub spec fn stands_until_removal(
  readings: [Int],
  recorded: Recorded,
  verdicts: [Verdict],
  from: Int,
) -> Bool {
  recorded.final
    and 0 <= from < verdicts.size <= readings.size
    and verdicts[from].is_trusted()
    and not verdicts[verdicts.size - 1].is_trusted()
    and every at in from..verdicts.size {
      not verdicts[at].is_trusted() or readings[at] == readings[from]
    }
}

// Says that of a standstill which no final reading confirms, only the first reading is trusted.
pub spec fn trusts_no_unconfirmed_repeat(
  readings: [Int],
  recorded: Recorded,
  verdicts: [Verdict],
) -> Bool {
  every from in 0..verdicts.size {
    if stands_until_removal(readings, recorded, verdicts, from) { is_last_trusted(verdicts, from) }
  }
}

// Says that a reading is called missing just when it didn't arrive.
pub spec fn names_missing(readings: [Int], verdicts: [Verdict]) -> Bool {
  verdicts.size == readings.size
    and every at, verdict in verdicts { (verdict is :missing) == (readings[at] == no_reading) }
}

pub fn judge(
  register: Register,
  readings: [Int],
  marks: [u8],
  trusted: [Bool],
  recorded: Recorded = Recorded {},
) -> List<Verdict> {
  require marks.size == readings.size, trusted.size == readings.size
  claim explains_jumps(register, readings, marks, result)
  claim names_missing(readings, result) and not result.has(:superseded)
  claim only_repeats_are_stopped(readings, recorded, result)
  claim trusts_no_stopped_repeat(readings, result)
  claim trusts_no_unconfirmed_repeat(readings, recorded, result)
  claim every at, verdict in result {
    verdict.is_accepted() == (trusted[at] and register.can_show(readings[at]))
  }

  var verdicts = List<Verdict>(), last_trusted: Int? = none
  var still_since = 0  // The column where the last trusted value first appeared.
  for to, reading in readings {
    invariant is_last_trusted(verdicts, last_trusted)
    invariant if last_trusted is some(last) {
      still_since <= last and begins_standstill(readings, verdicts, still_since)
    }

    invariant explains_jumps(register, readings[..to], marks, verdicts)
    invariant only_repeats_are_stopped(readings[..to], Recorded {}, verdicts)
    invariant trusts_no_stopped_repeat(readings[..to], verdicts)

    if not (trusted[to] and register.can_show(reading)) {
      verdicts.push(if reading == no_reading { :missing } else { :rejected })
      continue
    }

    verdict: Verdict = match last_trusted {
      some(from) if not can_step(register, readings, marks, from, to) => :reset
      some(from) if reading < readings[from] => :rollover
      else => :normal
    }

    // A standstill that a reset ends isn't evidence of usage.
    if verdict is :reset { set_stopped(edit verdicts[still_since + 1..]) }
    if last_trusted is none or reading != readings[still_since] { still_since = to }
    verdicts.push(verdict)
    last_trusted = to
  }

  // Nor is one that an exchange ends, unless the final reading confirms it.
  if recorded.final and last_trusted is some(last) and last < readings.size - 1 {
    set_stopped(edit verdicts[still_since + 1..])
  }

  verdicts
}

fn set_stopped(edit repeats: [Verdict]) {
  claim every at, repeat in repeats {
    repeat == if (old repeats)[at].is_trusted() { :stopped } else { (old repeats)[at] }
  }

  for edit repeat in repeats {
    if repeat.is_trusted() { repeat = :stopped }
  }
}

// Says that the register moved to the trusted reading at first, and hasn't moved since.
spec fn begins_standstill(readings: [Int], verdicts: [Verdict], first: Int) -> Bool {
  0 <= first < verdicts.size <= readings.size
    and verdicts[first].is_trusted()
    and every from in 0..first {
      if verdicts[from].is_trusted() and readings[from] == readings[first] {
        any at in from..first {
          verdicts[at].is_trusted() and readings[at] != readings[first]
        }
      }
    }
    and every at in first + 1..verdicts.size {
      if verdicts[at].is_accepted() { verdicts[at] is :normal and readings[at] == readings[first] }
    }
}

spec fn is_last_trusted(verdicts: [Verdict], found: Int?) -> Bool {
  last = found else return every verdict in verdicts { not verdict.is_trusted() }
  0 <= last < verdicts.size
    and verdicts[last].is_trusted()
    and every at in last + 1..verdicts.size { not verdicts[at].is_trusted() }
}
