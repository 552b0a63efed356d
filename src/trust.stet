// Decides which of a meter's readings to trust.

import ./counts { min_agreeing }
import ./register { Register }
import ./rivals { Finding }
import ./runs {
  Run, add_run, are_in_order, are_on, are_within, begins_like, end_of, ends_like, find_runs,
  is_chain_of, readings_in,
}
import ./search { best_chain, cost_per_skipped_run, reading_credit }
import ./steps { can_follow, can_rise, is_between, is_jump, is_reset, max_detour, resumes }
import ./verdict { Recorded, can_step, is_possible_step, no_reading }

// Says that each reading that the dial can show could follow the last one that it can.
pub spec fn only_has_gaps(register: Register, readings: [Int], marks: [u8]) -> Bool {
  every to in 0..readings.size {
    every from in 0..to {
      if register.can_show(readings[from])
          and register.can_show(readings[to])
          and every at in from + 1..to { not register.can_show(readings[at]) } {
        is_possible_step(register, readings, marks, from, to)
      }
    }
  }
}

spec fn keeps_recorded(
  register: Register,
  readings: [Int],
  recorded: Recorded,
  trusted: [Bool],
) -> Bool {
  trusted.size == readings.size and every at, reading in readings {
    if recorded.covers(at, readings.size) and register.can_show(reading) { trusted[at] }
  }
}

// Says for each reading whether it's trusted.
pub fn choose(
  register: Register,
  readings: [Int],
  marks: [u8],
  recorded: Recorded = Recorded {},
) -> List<Bool> {
  require marks.size == readings.size
  claim result.size == readings.size
  claim if only_has_gaps(register, readings, marks) {
    every at, is_trusted in result { is_trusted == register.can_show(readings[at]) }
  } else {
    every at, is_trusted in result {
      if is_trusted and readings[at] == register.dial_size - 1 {
        recorded.covers(at, readings.size)
      }
    }
  }

  claim keeps_recorded(register, readings, recorded, result)

  if is_clean(register, readings, marks) {
    return readings.map(reading => register.can_show(reading))
  }

  // Some meters send all nines as a filler, and enough of those would outweigh the true readings.
  nines = register.dial_size - 1
  if not readings.has(nines) { return choose_by_search(register, readings, marks, recorded) }

  others = List.filled_by(readings.size, at => {
    is_filler = readings[at] == nines and not recorded.covers(at, readings.size)
    if is_filler { no_reading } else { readings[at] }
  })

  if is_clean(register, others, marks) { return others.map(reading => register.can_show(reading)) }
  choose_by_search(register, others, marks, recorded)
}

fn choose_by_search(
  register: Register,
  readings: [Int],
  marks: [u8],
  recorded: Recorded,
) -> List<Bool> {
  proved require marks.size == readings.size
  claim result.size == readings.size
  claim every at, is_trusted in result { not is_trusted or register.can_show(readings[at]) }
  claim keeps_recorded(register, readings, recorded, result)

  // The run at a recorded end only holds the record if the dial can show that.
  recorded_runs = Recorded {
    first: recorded.first and readings.first() is some(first) and register.can_show(first),
    final: recorded.final and readings.last() is some(final) and register.can_show(final),
  }

  runs = find_runs(register, readings, marks)
  chain = explain_and_review(register, readings, runs, recorded_runs)
  var trusted = List.filled(readings.size, false)
  for at, run in chain {
    invariant if recorded_runs.first and at > 0 { trusted[0] }
    invariant if recorded_runs.final and at == chain.size { trusted[readings.size - 1] }

    is_stuck = chain.get(at + 1) is some(next) and was_stuck(register, readings, run, next)
    last = if is_stuck { run.first } else { run.last }
    for column in run.first..=last { trusted[column] = readings[column] == run.value }
  }

  trusted
}

fn explain(register: Register, readings: [Int], runs: [Run], recorded: Recorded) -> List<Run> {
  proved require are_within(register, runs, readings.size), are_in_order(runs)
  claim is_chain_of(register, runs, readings.size, recorded, result)

  var chain = best_chain(register, runs, recorded)
  if is_tidy(register, chain) { return chain }

  chain = without_strays(register, readings, chain)
  chain = without_dead_zeros(register, chain, recorded)
  without_detours(register, chain)
}

// Most chains have no reset, no zeros and no standstill in parts, so there's nothing to remove or
// to join.
fn is_tidy(register: Register, chain: [Run]) -> Bool {
  proved require are_on(register, chain)

  for at in 1..chain.size {
    (from, to) = (chain[at - 1], chain[at])
    if is_reset(register, from, to) or from.value == 0 or from.value == to.value { return false }
  }

  true
}

// A chain gives little credit to a standstill, and takes whichever count comes first for the
// meter's. If weighing the whole counts disputes it, the row is explained again without their
// losers.
fn explain_and_review(
  register: Register,
  readings: [Int],
  runs: [Run],
  recorded: Recorded,
) -> List<Run> {
  proved require are_within(register, runs, readings.size), are_in_order(runs)
  claim is_chain_of(register, runs, readings.size, recorded, result)

  chain = explain(register, readings, runs, recorded)
  is_kept = find_kept(chain, runs)
  if is_plain(register, chain, runs, is_kept) { return chain }

  findings = rivals.review(register, runs, recorded)
  if not is_disputed(is_kept, findings) { return chain }

  revised =
    explain(register, readings, without_foreign(register, runs, findings, recorded), recorded)
  if is_better(register, revised, chain) { revised } else { chain }
}

// Says for each run whether it's in the chain.
fn find_kept(chain: [Run], runs: [Run]) -> List<Bool> {
  claim result.size == runs.size

  var is_kept = List.filled(runs.size, false), next = 0
  for at, run in runs {
    link = chain.get(next) else break
    is_kept[at] = link.first <= run.first and link.value == run.value
    if link.last == run.last { next += 1 }
  }

  is_kept
}

// Says whether a chain has nothing to fear from a review, which spares most faulty rows its cost.
// It has to leave out only zeros and noise, and show no sign of coming back to a count.
fn is_plain(register: Register, chain: [Run], runs: [Run], is_kept: [Bool]) -> Bool {
  proved require are_on(register, chain), are_on(register, runs), is_kept.size == runs.size

  if is_kept.first() != true or is_kept.last() != true { return false }

  var agreeing = 0
  for at, run in runs {
    if is_kept[at] { continue }
    agrees = at > 0 and not is_kept[at - 1] and can_follow(register, runs[at - 1], run)
    agreeing = if agrees { agreeing + 1 } else { 1 }
    if agreeing >= min_agreeing or (run.count > 1 and run.value != 0) { return false }
  }

  var standstills = Set<Int>()
  for at, run in chain {
    if run.count < min_agreeing and 0 < at < chain.size - 1 { continue }
    if standstills.has(run.value) { return false }
    standstills.add(run.value)
  }

  impossible_steps(register, chain) <= 1
}

fn is_disputed(is_kept: [Bool], findings: [Finding]) -> Bool {
  proved require findings.size == is_kept.size

  for at, finding in findings {
    if finding is not :nothing and is_kept[at] == (finding is :foreign) { return true }
  }

  false
}

fn without_foreign(
  register: Register,
  runs: [Run],
  findings: [Finding],
  recorded: Recorded,
) -> List<Run> {
  proved require findings.size == runs.size, are_on(register, runs), are_in_order(runs)
  claim is_chain_of(register, runs, end_of(runs), recorded, result)

  var kept = List<Run>()
  for at, run in runs {
    invariant if recorded.first {
      if at == 0 { kept.is_empty() } else { begins_like(kept, runs) }
    }

    if findings[at] is not :foreign or recorded.covers(at, runs.size) { add_run(edit kept, run) }
  }

  kept
}

// Counts that come near each other can be mixed up, so a revision has to explain more: it needs
// fewer impossible steps, or as few and more readings. One standstill throughout explains them all.
fn is_better(register: Register, revised: [Run], chain: [Run]) -> Bool {
  proved require are_on(register, revised), are_on(register, chain)

  (after, before) = (impossible_steps(register, revised), impossible_steps(register, chain))
  if after != before { return after < before }
  revised.size == 1 or readings_in(revised) > readings_in(chain)
}

fn impossible_steps(register: Register, chain: [Run]) -> Int {
  proved require are_on(register, chain)

  var total = 0
  for at in 1..chain.size {
    if not can_follow(register, chain[at - 1], chain[at]) { total += 1 }
  }

  total
}

fn is_clean(register: Register, readings: [Int], marks: [u8]) -> Bool {
  proved require marks.size == readings.size
  claim result == only_has_gaps(register, readings, marks)

  var last_shown: Int? = none
  for to, reading in readings {
    invariant every at in (last_shown else -1) + 1..to { not register.can_show(readings[at]) }

    if not register.can_show(reading) { continue }
    if last_shown is some(from) and not can_step(register, readings, marks, from, to) {
      return false
    }

    last_shown = to
  }

  true
}

// Says whether the register had to catch up after it last showed a run's value. That may have been
// among nonsense that the chain passed over.
fn was_stuck(register: Register, readings: [Int], from: Run, to: Run) -> Bool {
  proved require from.is_on(register), to.is_on(register), from.last < to.first <= readings.size

  last_shown = readings[..to.first].find_last_where(reading => reading == from.value) else from.last
  can_rise(register, from, to)
    and not register.can_reach(from.value, to.value, to.first - last_shown)
}

// A reset costs the same wherever it lands, so the best chain can earn a reading by landing in a
// burst of nonsense. The rest of the burst would then be billed at anything up to full load.
fn without_strays(register: Register, readings: [Int], chain: [Run]) -> List<Run> {
  proved require are_within(register, chain, readings.size), are_in_order(chain)
  claim are_within(register, result, readings.size) and are_in_order(result)
  claim begins_like(result, chain) and ends_like(result, chain)

  var kept = List<Run>()
  kept.reserve(chain.size)
  for at, run in chain {
    if kept.last() is some(last)
        and chain.get(at + 1) is some(next)
        and is_stray(register, readings, last, run, next) {
      continue
    }

    add_run(edit kept, run)
  }

  kept
}

// Says whether a run is a lone reading, with a reset on one side and a burst of nonsense on the
// other.
fn is_stray(register: Register, readings: [Int], last: Run, run: Run, next: Run) -> Bool {
  proved require last.is_on(register), run.is_on(register), next.is_on(register)
  proved require last.last < run.first <= run.last < next.first <= readings.size

  if run.count > 1 { return false }
  is_cut_off = (has_burst(register, readings, run, next) and is_reset(register, last, run))
    or (has_burst(register, readings, last, run) and is_reset(register, run, next))

  // As in link_cost, a reading that's on the way mustn't be skipped to make time for a rollover.
  is_cut_off and not (is_between(register, last, run, next) and can_follow(register, last, next))
}

// Says whether more nonsense lies between two runs than one reading's credit pays for.
fn has_burst(register: Register, readings: [Int], from: Run, to: Run) -> Bool {
  proved require from.last < to.first <= readings.size

  skipped = readings[from.last + 1..to.first].count(reading => register.can_show(reading))
  skipped * cost_per_skipped_run > reading_credit
}

// Zeros are a real count only if the register goes on from them or counted up to them, or a final
// reading confirms them. Otherwise they're a dead meter's, and what came next would be billed from
// zero.
fn without_dead_zeros(register: Register, chain: [Run], recorded: Recorded) -> List<Run> {
  proved require are_in_order(chain), are_on(register, chain)
  claim are_in_order(result) and are_within(register, result, end_of(chain))
  claim recorded.first or every run in result { chain.has(run) }
  claim if recorded.first { begins_like(result, chain) }
  claim if recorded.final { ends_like(result, chain) }

  var kept = List<Run>()
  kept.reserve(chain.size)
  for at, run in chain {
    is_dead = run.value == 0 and match chain.get(at + 1) {
      some(next) => not can_follow(register, run, next)
      none => not recorded.final and kept.last() is some(last) and is_reset(register, last, run)
    }

    if not is_dead {
      kept.push(run)
    } else if recorded.first and at == 0 {
      // The meter really was fitted at 0, whatever it sent afterward.
      kept.push(Run(0, run.first, run.unmarked_to_first))
    }
  }

  kept
}

// A register that jumps away and then resumes its old count was never reset. What came between is
// nonsense, however well it agrees with itself, as when a channel carries another meter's readings.
fn without_detours(register: Register, chain: [Run]) -> List<Run> {
  proved require are_in_order(chain), are_on(register, chain)
  claim are_in_order(result) and are_within(register, result, end_of(chain))
  claim begins_like(result, chain) and ends_like(result, chain)

  var kept = List<Run>()
  var departures = List<Size>()  // The kept runs that the register jumped away from.
  kept.reserve(chain.size)
  for at, run in chain {
    invariant are_departures(departures, kept.size)

    // Detours may be nested, so the end of one can be the end of another too.
    while kept.last() is some(last) and is_jump(register, last, run) {
      invariant if at == 0 { kept.is_empty() } else { begins_like(kept, chain) }
      invariant are_departures(departures, kept.size)
      decreases departures.size

      departures.retain(left => run.first - kept[left].last <= max_detour)
      resumed = departures.find_last_where(
        left => resumes(register, kept[left], kept[left + 1..], run)
      ) else break
      kept.truncate(departures[resumed] + 1)
      departures.truncate(resumed)
    }

    if kept.last() is some(left) and is_jump(register, left, run) { departures.push(kept.size - 1) }

    add_run(edit kept, run)
  }

  kept
}

// Says that these are places among run_count runs, in order, each with a run after it.
spec fn are_departures(departures: [Size], run_count: Int) -> Bool {
  every at, left in departures {
    left + 1 < run_count and every before in 0..at { departures[before] < left }
  }
}
