// Searches for the chain of runs that best explains a meter's readings.
//
// A chain earns credit for each reading that it trusts, and pays for each fault that it has to
// assume between them. The best chain wins, so a reading is judged by what follows it as well as by
// what came before.

import ./register { Register }
import ./runs { Run, are_in_order, are_on, begins_like, ends_like }
import ./steps { can_follow, can_rise, is_between }
import ./verdict { Recorded }

pub const reading_credit = 10

// A chain earns credit for no more of a run's readings than this.
pub const max_credited_repeats = 3

// This is as high as it can be while skipping two spikes still costs less than a reset.
pub const cost_per_skipped_run = 4

// Zeros that come back earn less than the true readings between them would. They still earn more
// than nothing, or any two spikes that agreed by chance would outweigh a dead meter, and be billed.
const repeated_zero_cost = 2

// It takes two readings to outweigh a catch-up, three to outweigh a reset, and five to outweigh a
// long burst of nonsense.
const catch_up_cost = reading_credit + 1
const reset_cost = 3 * reading_credit - 1
const max_skip_cost = 5 * reading_credit - 1

// A recorded reading earns more than any link costs, so the best chain never leaves it out.
const recorded_credit = max_skip_cost + reset_cost + 1
const max_credit = max(recorded_credit, max_credited_repeats * reading_credit)

// So if a burst cuts readings off from a record, it's they that would be dropped. Three that agree
// with the record are enough to keep them.
const max_skip_cost_to_record = 3 * reading_credit - 1

// Only this many chains are kept open, so that a long burst of nonsense takes linear time. The
// newest are always among them, or a series that resumes could be dropped before it earned
// anything.
const max_open_chains = 32
const newest_chains = 16

// An idle meter's repeats can pay for one reset, but never for a jump away and another back. Zero
// is what a dead meter sends, so a run of those counts as one reading.
fn credit_for(run: Run) -> Int {
  reading_credit * if run.value == 0 { 1 } else { min(run.times_shown, max_credited_repeats) }
}

// Returns the cost of trusting two runs and none of those between them.
fn link_cost(
  register: Register,
  from: Run,
  skipped: [Run],
  to: Run,
  has_record: Bool = false,
) -> Int {
  proved require from.is_on(register), to.is_on(register)
  proved require are_on(register, skipped)
  claim 0 <= result <= max_skip_cost + reset_cost

  // Nonsense goes off the register's path. Skipping a reading that's on it just makes time for a
  // jump, which may explain a rise, but mustn't turn an impossible drop into a rollover.
  makes_time = not skipped.is_empty()
    and (is_between(register, from, skipped[0], to)
      or is_between(register, from, skipped[skipped.size - 1], to))

  // The more is skipped, the likelier it is that two values only agree by chance.
  limit = if has_record { max_skip_cost_to_record } else { max_skip_cost }
  skip_cost = min(skipped.size * cost_per_skipped_run, limit)
  if from.value == 0 and to.value == 0 { return skip_cost + repeated_zero_cost }
  if can_follow(register, from, to) and not makes_time { return skip_cost }
  skip_cost + if can_rise(register, from, to) { catch_up_cost } else { reset_cost }
}

// The best chain that ends at the run with this index.
data OpenChain { end: Size, score: Size }

// Says that each chain ends at a different one of the first total_runs runs.
spec fn are_open(chains: [OpenChain], total_runs: Int) -> Bool {
  chains.all_distinct(chain => chain.end) and every chain in chains {
    chain.end < total_runs and chain.score <= max_credit * total_runs
  }
}

spec fn has_best_last(chains: [OpenChain]) -> Bool {
  chains.last() is some(best) and every chain in chains { chain.score <= best.score }
}

// This has one caller, and is a little faster inside it.
pub inline fn best_chain(register: Register, runs: [Run], recorded: Recorded) -> List<Run> {
  proved require are_in_order(runs), are_on(register, runs)
  claim are_in_order(result) and every run in result { runs.has(run) }
  claim if recorded.first { begins_like(result, runs) }
  claim if recorded.final { ends_like(result, runs) }

  var predecessors = List<Int?>()
  var open = List<OpenChain>()  // The best is last.
  for at, run in runs {
    // Each link leads to an earlier run, so following them comes to an end.
    invariant every end, each in predecessors {
      if each is some(before) { 0 <= before < end }
    }

    invariant at == 0 or has_best_last(open)

    // The best chain can pay for any link, so no other begins afresh.
    invariant if recorded.first and at > 0 {
      open[open.size - 1].score >= recorded_credit
        and every end in 1..at { predecessors[end] is not none }
    }

    is_recorded = recorded.covers(at, runs.size)
    var score = 0, predecessor: Int? = none
    for place, chain in reverse open {
      invariant place == open.size or score > open[open.size - 1].score - recorded_credit
      invariant score == 0 or predecessor is not none

      if chain.score <= score { break }
      has_record = is_recorded or (recorded.first and chain.end == 0)
      skipped = runs[chain.end + 1..at]
      linked = chain.score - link_cost(register, runs[chain.end], skipped, run, has_record)
      if linked > score { (score, predecessor) = (linked, chain.end) }
    }

    predecessors.push(predecessor)
    credit = if is_recorded { recorded_credit } else { credit_for(run) }
    keep_open(edit open, OpenChain { end: at, score: score + credit })
  }

  var best = List<Run>(), next: Int? = open.last()?.end
  best.reserve(runs.size)
  while next is some(at) {
    invariant if next is some(end) {
      0 <= end < runs.size and every run in best { runs[end].last < run.first }
    }

    invariant if recorded.first and next is none and runs.size > 0 { best.last() == runs[0] }
    invariant if recorded.final and runs.size > 0 {
      if best.is_empty() { next == runs.size - 1 } else { best[0] == runs[runs.size - 1] }
    }

    decreases (next else -1) + 1

    best.push(runs[at])
    next = predecessors[at]
  }

  best.reverse()
  best
}

fn keep_open(edit open: List<OpenChain>, chain: OpenChain) {
  proved require are_open(open, chain.end), chain.score <= max_credit * (chain.end + 1)
  proved require open.is_empty() or has_best_last(open)

  spec best = if (old open).last() is some(last) and last.score > chain.score {
    last
  } else {
    chain
  }

  claim are_open(open, chain.end + 1)
  claim has_best_last(open) and open.last() == best

  open.insert(open.count(other => other.score <= chain.score), chain)
  prove open.last() == best

  // The best chain can go on to any run by a reset, so one that's that far behind can't overtake
  // it.
  hopeless = open[open.size - 1].score - reset_cost - max_skip_cost
  while open[0].score <= hopeless { _ = open.remove(0) }

  if open.size > max_open_chains {
    // The chains end at different runs, so those below the best can't all be among the newest.
    spec others = open[..open.size - 1]
    proof if others.all(other => other.end > chain.end - newest_chains) {
      pigeonhole_in_range(others, other => other.end, chain.end - newest_chains + 1, chain.end + 1)
    }

    worst_old = open.find_where(other => other.end <= chain.end - newest_chains)
      else panic("each open chain ends at a different run")
    _ = open.remove(worst_old)
  }
}
