// Lets whole counts overrule a chain, which gives little credit to a standstill, and takes
// whichever count comes first for the meter's.

import ./counts { min_agreeing }
import ./register { Register }
import ./rivals { Finding }
import ./runs { Run, add_run, are_in_order, are_on, begins_like, end_of, is_chain_of, readings_in }
import ./steps { can_follow }
import ./verdict { Recorded }

// If the counts dispute a chain, returns the runs that are left without their losers.
pub fn dispute(register: Register, runs: [Run], chain: [Run], recorded: Recorded) -> List<Run>? {
  proved require are_on(register, runs), are_in_order(runs), are_on(register, chain)
  claim if result is some(remaining) {
    is_chain_of(register, runs, end_of(runs), recorded, remaining)
  }

  is_kept = find_kept(chain, runs)
  if not needs_review(register, chain, runs, is_kept) { return none }

  findings = rivals.weigh(register, runs, recorded)
  if not is_disputed(is_kept, findings) { return none }
  without_foreign(register, runs, findings, recorded)
}

// Says for each run whether it's in the chain.
fn find_kept(chain: [Run], runs: [Run]) -> List<Bool> {
  claim result.size == runs.size

  var is_kept = List.filled(runs.size, false), next = 0
  for at, run in runs {
    link = chain.get(next) else break
    is_kept[at] = link.first <= run.first and link.value == run.value
    if link.last == run.last { next += 1 }
  }

  is_kept
}

// A chain that leaves out only zeros and noise, and shows no sign of coming back to a count, needs
// no review. That spares most faulty rows its cost.
fn needs_review(register: Register, chain: [Run], runs: [Run], is_kept: [Bool]) -> Bool {
  proved require are_on(register, chain), are_on(register, runs), is_kept.size == runs.size

  if is_kept.first() != true or is_kept.last() != true { return true }

  var agreeing = 0
  for at, run in runs {
    if is_kept[at] { continue }
    agrees = at > 0 and not is_kept[at - 1] and can_follow(register, runs[at - 1], run)
    agreeing = if agrees { agreeing + 1 } else { 1 }
    if agreeing >= min_agreeing or (run.times_shown > 1 and run.value != 0) { return true }
  }

  var standstills = Set<Int>()
  for at, run in chain {
    if run.times_shown < min_agreeing and 0 < at < chain.size - 1 { continue }
    if standstills.has(run.value) { return true }
    standstills.add(run.value)
  }

  impossible_steps(register, chain) > 1
}

fn is_disputed(is_kept: [Bool], findings: [Finding]) -> Bool {
  proved require findings.size == is_kept.size

  for at, finding in findings {
    if finding is not :nothing and is_kept[at] == (finding is :foreign) { return true }
  }

  false
}

fn without_foreign(
  register: Register,
  runs: [Run],
  findings: [Finding],
  recorded: Recorded,
) -> List<Run> {
  proved require findings.size == runs.size, are_on(register, runs), are_in_order(runs)
  claim is_chain_of(register, runs, end_of(runs), recorded, result)

  var kept = List<Run>()
  for at, run in runs {
    invariant if recorded.first {
      if at == 0 { kept.is_empty() } else { begins_like(kept, runs) }
    }

    if findings[at] is not :foreign or recorded.covers(at, runs.size) { add_run(edit kept, run) }
  }

  kept
}

// Counts that come near each other can be mixed up, so a revision has to explain more: it needs
// fewer impossible steps, or as few and more readings. One standstill throughout explains them all.
pub fn is_better(register: Register, revised: [Run], chain: [Run]) -> Bool {
  proved require are_on(register, revised), are_on(register, chain)

  (after, before) = (impossible_steps(register, revised), impossible_steps(register, chain))
  if after != before { return after < before }
  revised.size == 1 or readings_in(revised) > readings_in(chain)
}

fn impossible_steps(register: Register, chain: [Run]) -> Int {
  proved require are_on(register, chain)

  var total = 0
  for at in 1..chain.size {
    if not can_follow(register, chain[at - 1], chain[at]) { total += 1 }
  }

  total
}
