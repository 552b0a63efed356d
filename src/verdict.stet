// Names what explains each reading. Its claims hold whichever readings it's asked to trust.

import ./register { Register }

// Put this where a reading didn't arrive.
export const no_reading = -1

// What was decided about a reading. The first three cases are trusted.
pub type Verdict =
  // It's the first trusted reading, or a possible rise from the last one.
  | normal
  // It's below the last trusted reading, and going around the dial implies a possible load.
  | rollover
  // No possible load leads here from the last trusted reading, so the meter was reset or replaced.
  | reset
  // It didn't arrive.
  | missing
  // It's nonsense, or a stale repeat.
  | rejected

export fn Verdict.is_trusted(self) -> Bool {
  claim result == (self is not :missing | :rejected)  // Other claims rely on this meaning.

  match self {
    :normal | :rollover | :reset => true
    :missing | :rejected => false
  }
}

// Says that from and to are trusted readings, with no other between them.
pub spec fn is_span(verdicts: [Verdict], from: Int, to: Int) -> Bool {
  0 <= from < to < verdicts.size
    and verdicts[from].is_trusted()
    and verdicts[to].is_trusted()
    and every at in from + 1..to { not verdicts[at].is_trusted() }
}

// The difference of two readings, allowing for rollover.
pub spec fn difference(register: Register, from: Int, to: Int) -> Int {
  to - from + if to < from { register.dial_size } else { 0 }
}

// Says that a jump is a reset just when its load is impossible, and a rollover just when it's any
// other drop.
pub spec fn explains_jumps(register: Register, readings: [Int], verdicts: [Verdict]) -> Bool {
  verdicts.size == readings.size
    and every at, verdict in verdicts {
      if verdict.is_trusted() { 0 <= readings[at] < register.dial_size }
    }
    and every at, verdict in verdicts {
      if verdict is :rollover | :reset {
        any before in 0..at { verdicts[before].is_trusted() }
      }
    }
    and every to in 0..readings.size {
      every from in 0..to {
        if is_span(verdicts, from, to) {
          energy = difference(register, readings[from], readings[to])
          is_possible = energy <= (to - from) * register.max_usage
          (verdicts[to] is :reset) == (not is_possible)
            and (verdicts[to] is :rollover) == (is_possible and readings[to] < readings[from])
        }
      }
    }
}

// Says that a reading is called missing just when it didn't arrive.
pub spec fn marks_missing(readings: [Int], verdicts: [Verdict]) -> Bool {
  verdicts.size == readings.size
    and every at, verdict in verdicts { (verdict is :missing) == (readings[at] == no_reading) }
}

pub fn judge(register: Register, readings: [Int], trusted: [Bool]) -> List<Verdict> {
  require trusted.size == readings.size
  claim explains_jumps(register, readings, result)
  claim marks_missing(readings, result)
  claim every at, verdict in result {
    verdict.is_trusted() == (trusted[at] and register.can_show(readings[at]))
  }

  var verdicts = List<Verdict>(), last_trusted: Int? = none
  for to, reading in readings {
    invariant is_last_trusted(verdicts, last_trusted)

    if not (trusted[to] and register.can_show(reading)) {
      verdicts.push(if reading == no_reading { :missing } else { :rejected })
      continue
    }

    verdicts.push(match last_trusted {
      some(from) if not register.can_reach(readings[from], reading, to - from) => :reset
      some(from) if reading < readings[from] => :rollover
      else => :normal
    })

    last_trusted = to
  }

  verdicts
}

spec fn is_last_trusted(verdicts: [Verdict], found: Int?) -> Bool {
  last = found else return every verdict in verdicts { not verdict.is_trusted() }
  0 <= last < verdicts.size
    and verdicts[last].is_trusted()
    and every at in last + 1..verdicts.size { not verdicts[at].is_trusted() }
}
