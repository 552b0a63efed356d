// Decides which of a meter's readings to trust, in these stages:
//
// 1. If every step is possible, each reading that the dial can show is trusted, and that's all.
// 2. Otherwise the readings of all nines are set aside, and the rest get the same test.
// 3. runs.stet groups the readings into runs of one value.
// 4. search.stet finds the chain of runs that explains them best.
// 5. cleaning.stet removes strays, a dead meter's zeros and detours from that chain.
// 6. review.stet checks it against whole counts, which counts.stet finds and rivals.stet weighs. If
//    they dispute it, stages 4 and 5 are repeated without the losers, and the better chain is kept.
// 7. The chain's readings are trusted, apart from the repeats of a register that was stuck.

import ./cleaning
import ./register { Register }
import ./review
import ./runs { Run, are_in_order, are_within, find_runs, is_chain_of }
import ./search
import ./steps { can_rise }
import ./verdict { Recorded, can_step, is_possible_step, no_reading }

// Says that each reading that the dial can show could follow the last one that it can.
pub spec fn only_has_gaps(register: Register, readings: [Int], marks: [u8]) -> Bool {
  every to in 0..readings.size {
    every from in 0..to {
      if register.can_show(readings[from])
          and register.can_show(readings[to])
          and every at in from + 1..to { not register.can_show(readings[at]) } {
        is_possible_step(register, readings, marks, from, to)
      }
    }
  }
}

spec fn keeps_recorded(
  register: Register,
  readings: [Int],
  recorded: Recorded,
  trusted: [Bool],
) -> Bool {
  trusted.size == readings.size and every at, reading in readings {
    if recorded.covers(at, readings.size) and register.can_show(reading) { trusted[at] }
  }
}

// Says for each reading whether it's trusted.
pub fn choose(
  register: Register,
  readings: [Int],
  marks: [u8],
  recorded: Recorded = Recorded {},
) -> List<Bool> {
  require marks.size == readings.size
  claim result.size == readings.size
  claim if only_has_gaps(register, readings, marks) {
    every at, is_trusted in result { is_trusted == register.can_show(readings[at]) }
  } else {
    every at, is_trusted in result {
      if is_trusted and readings[at] == register.dial_size - 1 {
        recorded.covers(at, readings.size)
      }
    }
  }

  claim keeps_recorded(register, readings, recorded, result)

  if all_steps_are_possible(register, readings, marks) {
    return readings.map(reading => register.can_show(reading))
  }

  // Some meters send all nines as a filler, and enough of those would outweigh the true readings.
  nines = register.dial_size - 1
  if not readings.has(nines) { return choose_by_search(register, readings, marks, recorded) }

  others = List.filled_by(readings.size, at => {
    is_filler = readings[at] == nines and not recorded.covers(at, readings.size)
    if is_filler { no_reading } else { readings[at] }
  })

  if all_steps_are_possible(register, others, marks) {
    return others.map(reading => register.can_show(reading))
  }

  choose_by_search(register, others, marks, recorded)
}

fn all_steps_are_possible(register: Register, readings: [Int], marks: [u8]) -> Bool {
  proved require marks.size == readings.size
  claim result == only_has_gaps(register, readings, marks)

  var last_shown: Int? = none
  for to, reading in readings {
    invariant every at in (last_shown else -1) + 1..to { not register.can_show(readings[at]) }

    if not register.can_show(reading) { continue }
    if last_shown is some(from) and not can_step(register, readings, marks, from, to) {
      return false
    }

    last_shown = to
  }

  true
}

fn choose_by_search(
  register: Register,
  readings: [Int],
  marks: [u8],
  recorded: Recorded,
) -> List<Bool> {
  proved require marks.size == readings.size
  claim result.size == readings.size
  claim every at, is_trusted in result { not is_trusted or register.can_show(readings[at]) }
  claim keeps_recorded(register, readings, recorded, result)

  // The run at a recorded end only holds the record if the dial can show that.
  recorded_runs = Recorded {
    first: recorded.first and readings.first() is some(first) and register.can_show(first),
    final: recorded.final and readings.last() is some(final) and register.can_show(final),
  }

  runs = find_runs(register, readings, marks)
  chain = explain_and_review(register, readings, runs, recorded_runs)
  var trusted = List.filled(readings.size, false)
  for at, run in chain {
    invariant if recorded_runs.first and at > 0 { trusted[0] }
    invariant if recorded_runs.final and at == chain.size { trusted[readings.size - 1] }

    is_stuck = chain.get(at + 1) is some(next) and was_stuck(register, readings, run, next)
    last = if is_stuck { run.first } else { run.last }
    for column in run.first..=last { trusted[column] = readings[column] == run.value }
  }

  trusted
}

fn explain_and_review(
  register: Register,
  readings: [Int],
  runs: [Run],
  recorded: Recorded,
) -> List<Run> {
  proved require are_within(register, runs, readings.size), are_in_order(runs)
  claim is_chain_of(register, runs, readings.size, recorded, result)

  chain = explain(register, readings, runs, recorded)
  remaining = review.dispute(register, runs, chain, recorded) else return chain
  revised = explain(register, readings, remaining, recorded)
  if review.is_better(register, revised, chain) { revised } else { chain }
}

fn explain(register: Register, readings: [Int], runs: [Run], recorded: Recorded) -> List<Run> {
  proved require are_within(register, runs, readings.size), are_in_order(runs)
  claim is_chain_of(register, runs, readings.size, recorded, result)

  cleaning.clean(register, readings, search.best_chain(register, runs, recorded), recorded)
}

// Says whether the register had to catch up after it last showed a run's value. That may have been
// among nonsense that the chain passed over.
fn was_stuck(register: Register, readings: [Int], from: Run, to: Run) -> Bool {
  proved require from.is_on(register), to.is_on(register), from.last < to.first <= readings.size

  last_shown = readings[..to.first].find_last_where(reading => reading == from.value) else from.last
  can_rise(register, from, to)
    and not register.can_reach(from.value, to.value, to.first - last_shown)
}
