// Groups a meter's readings into runs of one value. A chain is a list of the runs that are trusted.

import ./register { Register }
import ./verdict { Recorded }

// Readings of one value, from the column first to the column last. They're weighed together, since
// a faulty meter can repeat itself any number of times.
pub data Run {
  value: Int,
  first: Size,
  last: Size,
  times_shown: Int,
  // How many of the half hours before each of those columns aren't marked as a power cut.
  unmarked_to_first: Size,
  unmarked_to_last: Size,
} where 1 <= times_shown <= last - first + 1

// Returns a run of one reading.
pub fn Run.new(value: Int, column: Size, unmarked: Size) -> Run {
  Run {
    value,
    first: column,
    last: column,
    times_shown: 1,
    unmarked_to_first: unmarked,
    unmarked_to_last: unmarked,
  }
}

pub fn readings_in(runs: [Run]) -> i128 { runs.sum(run => i128(run.times_shown)) }

pub fn find_runs(register: Register, readings: [Int], marks: [u8]) -> List<Run> {
  proved require marks.size == readings.size
  claim are_within(register, result, readings.size) and are_in_order(result)
  claim cover_ends(register, result, readings)

  var runs = List<Run>(), unmarked = 0
  runs.reserve(readings.size)
  for column, value in readings {
    if register.can_show(value) { add_run(edit runs, Run(value, column, unmarked)) }
    if marks[column] == 0 { unmarked += 1 }
  }

  runs
}

// Repeats of one value are one standstill, whatever was passed over between them.
pub fn add_run(edit runs: List<Run>, run: Run) {
  proved require are_in_order(runs), every each in runs { each.last < run.first }
  claim are_in_order(runs)
  claim runs.last() is some(last) and last.value == run.value and last.last == run.last
  claim runs.size == (old runs).size + if (old runs).last()?.value == run.value { 0 } else { 1 }
  claim runs[..runs.size - 1] == (old runs)[..runs.size - 1]

  if edit runs.last() is some(previous) and previous.value == run.value {
    previous = Run {
      ..previous,
      last: run.last,
      times_shown: previous.times_shown + run.times_shown,
      unmarked_to_last: run.unmarked_to_last,
    }
  } else {
    runs.push(run)
  }
}

pub spec fn Run.is_on(self, register: Register) -> Bool { register.can_show(@value) }

pub spec fn are_on(register: Register, runs: [Run]) -> Bool {
  every run in runs { run.is_on(register) }
}

pub spec fn are_within(register: Register, runs: [Run], width: Int) -> Bool {
  every run in runs { run.is_on(register) and run.last < width }
}

pub spec fn end_of(runs: [Run]) -> Int { (runs.last()?.last else -1) + 1 }

pub spec fn are_in_order(runs: [Run]) -> Bool {
  every later in 0..runs.size {
    every at in 0..later { runs[at].last < runs[later].first }
  }
}

// Says that the reading at each end is in the run at that end, if the dial can show it.
spec fn cover_ends(register: Register, runs: [Run], readings: [Int]) -> Bool {
  if readings.is_empty() { return true }

  end = readings.size - 1
  covers_first = runs.first() is some(run) and run.first == 0 and run.value == readings[0]
  covers_last = runs.last() is some(run) and run.last == end and run.value == readings[end]
  (covers_first or not register.can_show(readings[0]))
    and (covers_last or not register.can_show(readings[end]))
}

pub spec fn begins_like(chain: [Run], runs: [Run]) -> Bool {
  runs.is_empty()
    or (chain.size > 0 and chain[0].first == runs[0].first and chain[0].value == runs[0].value)
}

pub spec fn ends_like(chain: [Run], runs: [Run]) -> Bool {
  end = runs.last() else return true
  chain.last() is some(run) and run.last == end.last and run.value == end.value
}

// Says that a chain is made from these runs, and keeps those that are recorded.
pub spec fn is_chain_of(
  register: Register,
  runs: [Run],
  width: Int,
  recorded: Recorded,
  chain: [Run],
) -> Bool {
  are_within(register, chain, width)
    and are_in_order(chain)
    and (not recorded.first or begins_like(chain, runs))
    and (not recorded.final or ends_like(chain, runs))
}
