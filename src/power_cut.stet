// Keeps estimates out of the half hours when the supply was off. Each half hour has a mark, which
// is 0 unless it was off throughout.

import ./calendar { Slot }
import ./pattern { Pattern }
import ./register { MaxUsage }
import ./spread { spread }

// Says that a marked half hour has no usage, unless all the unmarked ones are full.
pub spec fn fills_unmarked_first(marks: [u8], max_usage: Int, usage: [Int]) -> Bool {
  marks.size == usage.size and every off in 0..marks.size {
    every on in 0..marks.size {
      if marks[off] != 0 and marks[on] == 0 { usage[off] == 0 or usage[on] == max_usage }
    }
  }
}

// Shares a gap's energy among its unmarked half hours, by the usual day. The total has to be exact
// even if the marks are wrong, so the marked ones share what the others can't hold.
pub fn spread_around(
  marks: [u8],
  energy: Int,
  pattern: Pattern,
  slots: [Slot],
  max_usage: MaxUsage,
  edit usage: [Int],
) {
  require usage.size == slots.size, marks.size == slots.size, usage.size > 0
  proved require not pattern.is_empty(), 0 <= energy <= usage.size * max_usage
  claim usage.sum() == energy
  claim every share in usage { 0 <= share <= max_usage }
  claim fills_unmarked_first(marks, max_usage, usage)

  // Most gaps have no mark, and needn't be split.
  if marks.all(mark => mark == 0) {
    spread(energy, pattern.weights(slots), max_usage, edit usage)
    return
  }

  var on = List<Slot>(), off = List<Slot>()
  for at, slot in slots {
    invariant on.size == marks[..at].count_of(0) and on.size + off.size == at

    if marks[at] == 0 { on.push(slot) } else { off.push(slot) }
  }

  held = Int(min(i128(energy), i128(on.size) * i128(max_usage)))
  while_on = shares(held, pattern, on, max_usage)
  while_off = shares(energy - held, pattern, off, max_usage)
  merge(marks, while_on, while_off, edit usage)
}

fn shares(energy: Int, pattern: Pattern, slots: [Slot], max_usage: MaxUsage) -> List<Int> {
  proved require not pattern.is_empty(), 0 <= energy <= slots.size * max_usage
  claim result.size == slots.size and result.sum() == energy
  claim every share in result { 0 <= share <= max_usage }
  claim if energy == 0 {
    every share in result { share == 0 }
  }

  claim if energy == slots.size * max_usage {
    every share in result { share == max_usage }
  }

  var usage = List.filled(slots.size, 0)
  if energy > 0 {
    spread(energy, pattern.weights(slots), max_usage, edit usage)
  }

  usage
}

// Puts the shares of the unmarked and the marked half hours back in order of time.
fn merge(marks: [u8], while_on: [Int], while_off: [Int], edit usage: [Int]) {
  proved require usage.size == marks.size, while_on.size + while_off.size == marks.size
  proved require while_on.size == marks.count_of(0)
  claim usage.sum() == while_on.sum() + while_off.sum()
  claim every at, mark in marks {
    if mark == 0 { while_on.has(usage[at]) } else { while_off.has(usage[at]) }
  }

  var on = 0, off = 0
  for at, mark in marks {
    invariant on == marks[..at].count_of(0) and on + off == at
    invariant usage[..at].sum() == while_on[..on].sum() + while_off[..off].sum()

    if mark == 0 {
      usage[at] = while_on[on]
      on += 1
    } else {
      usage[at] = while_off[off]
      off += 1
    }
  }
}

// Projects the usual day into the unmarked half hours. The marked ones are projected too and then
// dropped, so that the others are rounded as they would be with no marks.
pub fn project_around(
  marks: [u8],
  pattern: Pattern,
  slots: [Slot],
  max_usage: MaxUsage,
  edit usage: [Int],
) {
  require usage.size == slots.size, marks.size == slots.size, not pattern.is_empty()
  claim every amount in usage { 0 <= amount <= max_usage }
  claim every at, mark in marks { mark == 0 or usage[at] == 0 }

  pattern.project(slots, max_usage, edit usage)
  for at, mark in marks {
    if mark != 0 { usage[at] = 0 }
  }
}

// The marked half hours get nothing from a gap whose energy the others can hold.
pub proof fn overflow_is_last_resort(marks: [u8], max_usage: Int, usage: [Int]) {
  require fills_unmarked_first(marks, max_usage, usage), every share in usage { share >= 0 }
  claim if usage.sum() <= marks.count_of(0) * max_usage {
    every at, mark in marks { mark == 0 or usage[at] == 0 }
  }

  if every at, mark in marks { mark != 0 or usage[at] == max_usage } {
    total_when_full(marks, max_usage, usage)
  }
}

proof fn total_when_full(marks: [u8], max_usage: Int, usage: [Int]) {
  require marks.size == usage.size, every share in usage { share >= 0 }
  require every at, mark in marks { mark != 0 or usage[at] == max_usage }
  claim usage.sum() >= marks.count_of(0) * max_usage
  claim every at, mark in marks {
    mark == 0 or usage.sum() >= marks.count_of(0) * max_usage + usage[at]
  }

  if marks.size > 0 {
    total_when_full(marks[..marks.size - 1], max_usage, usage[..usage.size - 1])
  }
}
