// Decides which of a meter's readings to trust.

import ./cleaning
import ./counts { min_agreeing }
import ./register { Register }
import ./rivals { Finding }
import ./runs {
  Run, add_run, are_in_order, are_on, are_within, begins_like, end_of, find_runs, is_chain_of,
  readings_in,
}
import ./search
import ./steps { can_follow, can_rise }
import ./verdict { Recorded, can_step, is_possible_step, no_reading }

// Says that each reading that the dial can show could follow the last one that it can.
pub spec fn only_has_gaps(register: Register, readings: [Int], marks: [u8]) -> Bool {
  every to in 0..readings.size {
    every from in 0..to {
      if register.can_show(readings[from])
          and register.can_show(readings[to])
          and every at in from + 1..to { not register.can_show(readings[at]) } {
        is_possible_step(register, readings, marks, from, to)
      }
    }
  }
}

spec fn keeps_recorded(
  register: Register,
  readings: [Int],
  recorded: Recorded,
  trusted: [Bool],
) -> Bool {
  trusted.size == readings.size and every at, reading in readings {
    if recorded.covers(at, readings.size) and register.can_show(reading) { trusted[at] }
  }
}

// Says for each reading whether it's trusted.
pub fn choose(
  register: Register,
  readings: [Int],
  marks: [u8],
  recorded: Recorded = Recorded {},
) -> List<Bool> {
  require marks.size == readings.size
  claim result.size == readings.size
  claim if only_has_gaps(register, readings, marks) {
    every at, is_trusted in result { is_trusted == register.can_show(readings[at]) }
  } else {
    every at, is_trusted in result {
      if is_trusted and readings[at] == register.dial_size - 1 {
        recorded.covers(at, readings.size)
      }
    }
  }

  claim keeps_recorded(register, readings, recorded, result)

  if is_clean(register, readings, marks) {
    return readings.map(reading => register.can_show(reading))
  }

  // Some meters send all nines as a filler, and enough of those would outweigh the true readings.
  nines = register.dial_size - 1
  if not readings.has(nines) { return choose_by_search(register, readings, marks, recorded) }

  others = List.filled_by(readings.size, at => {
    is_filler = readings[at] == nines and not recorded.covers(at, readings.size)
    if is_filler { no_reading } else { readings[at] }
  })

  if is_clean(register, others, marks) { return others.map(reading => register.can_show(reading)) }
  choose_by_search(register, others, marks, recorded)
}

fn choose_by_search(
  register: Register,
  readings: [Int],
  marks: [u8],
  recorded: Recorded,
) -> List<Bool> {
  proved require marks.size == readings.size
  claim result.size == readings.size
  claim every at, is_trusted in result { not is_trusted or register.can_show(readings[at]) }
  claim keeps_recorded(register, readings, recorded, result)

  // The run at a recorded end only holds the record if the dial can show that.
  recorded_runs = Recorded {
    first: recorded.first and readings.first() is some(first) and register.can_show(first),
    final: recorded.final and readings.last() is some(final) and register.can_show(final),
  }

  runs = find_runs(register, readings, marks)
  chain = explain_and_review(register, readings, runs, recorded_runs)
  var trusted = List.filled(readings.size, false)
  for at, run in chain {
    invariant if recorded_runs.first and at > 0 { trusted[0] }
    invariant if recorded_runs.final and at == chain.size { trusted[readings.size - 1] }

    is_stuck = chain.get(at + 1) is some(next) and was_stuck(register, readings, run, next)
    last = if is_stuck { run.first } else { run.last }
    for column in run.first..=last { trusted[column] = readings[column] == run.value }
  }

  trusted
}

fn explain(register: Register, readings: [Int], runs: [Run], recorded: Recorded) -> List<Run> {
  proved require are_within(register, runs, readings.size), are_in_order(runs)
  claim is_chain_of(register, runs, readings.size, recorded, result)

  cleaning.clean(register, readings, search.best_chain(register, runs, recorded), recorded)
}

// A chain gives little credit to a standstill, and takes whichever count comes first for the
// meter's. If weighing the whole counts disputes it, the row is explained again without their
// losers.
fn explain_and_review(
  register: Register,
  readings: [Int],
  runs: [Run],
  recorded: Recorded,
) -> List<Run> {
  proved require are_within(register, runs, readings.size), are_in_order(runs)
  claim is_chain_of(register, runs, readings.size, recorded, result)

  chain = explain(register, readings, runs, recorded)
  is_kept = find_kept(chain, runs)
  if is_plain(register, chain, runs, is_kept) { return chain }

  findings = rivals.review(register, runs, recorded)
  if not is_disputed(is_kept, findings) { return chain }

  revised =
    explain(register, readings, without_foreign(register, runs, findings, recorded), recorded)
  if is_better(register, revised, chain) { revised } else { chain }
}

// Says for each run whether it's in the chain.
fn find_kept(chain: [Run], runs: [Run]) -> List<Bool> {
  claim result.size == runs.size

  var is_kept = List.filled(runs.size, false), next = 0
  for at, run in runs {
    link = chain.get(next) else break
    is_kept[at] = link.first <= run.first and link.value == run.value
    if link.last == run.last { next += 1 }
  }

  is_kept
}

// Says whether a chain has nothing to fear from a review, which spares most faulty rows its cost.
// It has to leave out only zeros and noise, and show no sign of coming back to a count.
fn is_plain(register: Register, chain: [Run], runs: [Run], is_kept: [Bool]) -> Bool {
  proved require are_on(register, chain), are_on(register, runs), is_kept.size == runs.size

  if is_kept.first() != true or is_kept.last() != true { return false }

  var agreeing = 0
  for at, run in runs {
    if is_kept[at] { continue }
    agrees = at > 0 and not is_kept[at - 1] and can_follow(register, runs[at - 1], run)
    agreeing = if agrees { agreeing + 1 } else { 1 }
    if agreeing >= min_agreeing or (run.count > 1 and run.value != 0) { return false }
  }

  var standstills = Set<Int>()
  for at, run in chain {
    if run.count < min_agreeing and 0 < at < chain.size - 1 { continue }
    if standstills.has(run.value) { return false }
    standstills.add(run.value)
  }

  impossible_steps(register, chain) <= 1
}

fn is_disputed(is_kept: [Bool], findings: [Finding]) -> Bool {
  proved require findings.size == is_kept.size

  for at, finding in findings {
    if finding is not :nothing and is_kept[at] == (finding is :foreign) { return true }
  }

  false
}

fn without_foreign(
  register: Register,
  runs: [Run],
  findings: [Finding],
  recorded: Recorded,
) -> List<Run> {
  proved require findings.size == runs.size, are_on(register, runs), are_in_order(runs)
  claim is_chain_of(register, runs, end_of(runs), recorded, result)

  var kept = List<Run>()
  for at, run in runs {
    invariant if recorded.first {
      if at == 0 { kept.is_empty() } else { begins_like(kept, runs) }
    }

    if findings[at] is not :foreign or recorded.covers(at, runs.size) { add_run(edit kept, run) }
  }

  kept
}

// Counts that come near each other can be mixed up, so a revision has to explain more: it needs
// fewer impossible steps, or as few and more readings. One standstill throughout explains them all.
fn is_better(register: Register, revised: [Run], chain: [Run]) -> Bool {
  proved require are_on(register, revised), are_on(register, chain)

  (after, before) = (impossible_steps(register, revised), impossible_steps(register, chain))
  if after != before { return after < before }
  revised.size == 1 or readings_in(revised) > readings_in(chain)
}

fn impossible_steps(register: Register, chain: [Run]) -> Int {
  proved require are_on(register, chain)

  var total = 0
  for at in 1..chain.size {
    if not can_follow(register, chain[at - 1], chain[at]) { total += 1 }
  }

  total
}

fn is_clean(register: Register, readings: [Int], marks: [u8]) -> Bool {
  proved require marks.size == readings.size
  claim result == only_has_gaps(register, readings, marks)

  var last_shown: Int? = none
  for to, reading in readings {
    invariant every at in (last_shown else -1) + 1..to { not register.can_show(readings[at]) }

    if not register.can_show(reading) { continue }
    if last_shown is some(from) and not can_step(register, readings, marks, from, to) {
      return false
    }

    last_shown = to
  }

  true
}

// Says whether the register had to catch up after it last showed a run's value. That may have been
// among nonsense that the chain passed over.
fn was_stuck(register: Register, readings: [Int], from: Run, to: Run) -> Bool {
  proved require from.is_on(register), to.is_on(register), from.last < to.first <= readings.size

  last_shown = readings[..to.first].find_last_where(reading => reading == from.value) else from.last
  can_rise(register, from, to)
    and not register.can_reach(from.value, to.value, to.first - last_shown)
}
