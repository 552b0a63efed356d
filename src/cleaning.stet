// Removes from the search's best chain what its scores can't tell from true readings.

import ./detours { Departure, find_resumed, leave_before }
import ./register { Register }
import ./runs {
  Run, add_run, are_in_order, are_on, are_within, begins_like, end_of, ends_like, is_chain_of,
}
import ./search { cost_per_skipped_run, reading_credit }
import ./steps { can_follow, is_between, is_jump, is_reset }
import ./verdict { Recorded }

pub fn clean(
  register: Register,
  readings: [Int],
  take chain: List<Run>,
  recorded: Recorded,
) -> List<Run> {
  proved require are_within(register, chain, readings.size), are_in_order(chain)
  claim is_chain_of(register, chain, readings.size, recorded, result)

  if not needs_cleaning(register, chain) { return chain }

  chain = without_strays(register, readings, chain)
  chain = without_dead_zeros(register, chain, recorded)
  without_detours(register, chain)
}

// Most chains have no reset, no zeros and no standstill in parts, so there's nothing to remove or
// to join.
fn needs_cleaning(register: Register, chain: [Run]) -> Bool {
  proved require are_on(register, chain)

  for at in 1..chain.size {
    (from, to) = (chain[at - 1], chain[at])
    if is_reset(register, from, to) or from.value == 0 or from.value == to.value { return true }
  }

  false
}

// A reset costs the same wherever it lands, so the best chain can earn a reading by landing in a
// burst of nonsense. The rest of the burst would then be billed at anything up to full load.
fn without_strays(register: Register, readings: [Int], chain: [Run]) -> List<Run> {
  proved require are_within(register, chain, readings.size), are_in_order(chain)
  claim are_within(register, result, readings.size) and are_in_order(result)
  claim begins_like(result, chain) and ends_like(result, chain)

  var kept = List<Run>()
  kept.reserve(chain.size)
  for at, run in chain {
    if kept.last() is some(last)
        and chain.get(at + 1) is some(next)
        and is_stray(register, readings, last, run, next) {
      continue
    }

    add_run(edit kept, run)
  }

  kept
}

// Says whether a run is a lone reading, with a reset on one side and a burst of nonsense on the
// other.
fn is_stray(register: Register, readings: [Int], last: Run, run: Run, next: Run) -> Bool {
  proved require last.is_on(register), run.is_on(register), next.is_on(register)
  proved require last.last < run.first <= run.last < next.first <= readings.size

  if run.times_shown > 1 { return false }
  is_cut_off = (has_burst(register, readings, run, next) and is_reset(register, last, run))
    or (has_burst(register, readings, last, run) and is_reset(register, run, next))

  // As in link_cost, a reading that's on the way mustn't be skipped to make time for a rollover.
  is_cut_off and not (is_between(register, last, run, next) and can_follow(register, last, next))
}

// Says whether more nonsense lies between two runs than one reading's credit pays for.
fn has_burst(register: Register, readings: [Int], from: Run, to: Run) -> Bool {
  proved require from.last < to.first <= readings.size

  skipped = readings[from.last + 1..to.first].count(reading => register.can_show(reading))
  skipped * cost_per_skipped_run > reading_credit
}

// Zeros are a real count only if the register goes on from them or counted up to them, or a final
// reading confirms them. Otherwise they're a dead meter's, and what came next would be billed from
// zero.
fn without_dead_zeros(register: Register, chain: [Run], recorded: Recorded) -> List<Run> {
  proved require are_in_order(chain), are_on(register, chain)
  claim are_in_order(result) and are_within(register, result, end_of(chain))
  claim recorded.first or every run in result { chain.has(run) }
  claim if recorded.first { begins_like(result, chain) }
  claim if recorded.final { ends_like(result, chain) }

  var kept = List<Run>()
  kept.reserve(chain.size)
  for at, run in chain {
    is_dead = run.value == 0 and match chain.get(at + 1) {
      some(next) => not can_follow(register, run, next)
      none => not recorded.final and kept.last() is some(last) and is_reset(register, last, run)
    }

    if not is_dead {
      kept.push(run)
    } else if recorded.first and at == 0 {
      // The meter really was fitted at 0, whatever it sent afterward.
      kept.push(Run(0, run.first, run.unmarked_to_first))
    }
  }

  kept
}

// A register that jumps away and then resumes its old count was never reset. What came between is
// nonsense, however well it agrees with itself, as when a channel carries another meter's readings.
fn without_detours(register: Register, chain: [Run]) -> List<Run> {
  proved require are_in_order(chain), are_on(register, chain)
  claim are_in_order(result) and are_within(register, result, end_of(chain))
  claim begins_like(result, chain) and ends_like(result, chain)

  var kept = List<Run>(), departures = List<Departure>()
  kept.reserve(chain.size)
  for at, run in chain {
    invariant if at == 0 { kept.is_empty() } else { begins_like(kept, chain) }

    if kept.last() is some(last) and is_jump(register, last, run) {
      if find_resumed(register, kept, run, edit departures, _ => true) is some(resumed) {
        kept.truncate(resumed + 1)
        departures.retain(each => each.left < resumed)
      }

      left = kept.size - 1
      if is_jump(register, kept[left], run) {
        departures.push(Departure { left, jumped_to: left + 1 })
      }
    }

    add_run(edit kept, run)
  }

  kept
}
