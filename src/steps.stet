// The steps that a register can take from one run to another.

import ./calendar { half_hours_per_day }
import ./register { Register }
import ./runs { Run, are_on }

// After longer than this, a second replacement could too easily pass for the first meter's return.
pub const max_detour = 7 * half_hours_per_day

// This is can_step for runs, which may be too far apart to count the marks between them each time.
pub fn can_follow(register: Register, from: Run, to: Run) -> Bool {
  proved require from.is_on(register), to.is_on(register)

  unmarked = to.unmarked_to_first - from.unmarked_to_last
  half_hours = if to.value < from.value { max(unmarked, 1) } else { to.first - from.last }
  register.can_reach(from.value, to.value, half_hours)
}

// Says whether there's time for a rise, counting from when the earlier value first appeared.
pub fn can_rise(register: Register, from: Run, to: Run) -> Bool {
  proved require from.is_on(register), to.is_on(register)

  to.value >= from.value and register.can_reach(from.value, to.value, to.first - from.first)
}

pub fn is_between(register: Register, from: Run, middle: Run, to: Run) -> Bool {
  proved require from.is_on(register), middle.is_on(register), to.is_on(register)

  0 < register.distance(from.value, middle.value) <= register.distance(from.value, to.value)
}

pub fn is_on_way(register: Register, from: Run, middle: Run, to: Run) -> Bool {
  proved require from.is_on(register), middle.is_on(register), to.is_on(register)

  middle.value == from.value or is_between(register, from, middle, to)
}

// Says whether a run goes back to the count that the register left, after the runs that it sent
// while it was away.
pub fn resumes(register: Register, left: Run, away: [Run], run: Run) -> Bool {
  proved require left.is_on(register), run.is_on(register)
  proved require away.size > 0, are_on(register, away)

  (jumped_to, last) = (away[0], away[away.size - 1])
  if is_reset(register, left, run) { return false }

  // An outage can make time for one of a detour's jumps, so that only the other is a reset. That
  // jump then passes over the count at the detour's far end.
  match (is_reset(register, left, jumped_to), is_reset(register, last, run)) {
    (false, false) => false
    (true, false) => is_between(register, last, left, run) and not outruns_step(register, away, run)
    (false, true) => {
      register.distance(left.value, run.value) < register.distance(left.value, jumped_to.value)
        and not is_replacement(register, left, away, run)
    }

    // It may have rolled over meanwhile. But if a rollover would reach the value that it jumped to
    // as well, those are likelier to be two new meters, which both start low.
    (true, true) => can_rise(register, left, run)
      or not can_follow(register, left, Run { ..run, value: jumped_to.value })
  }
}

// Says whether a register left by a possible leap, and was then reset to what a new meter could
// show.
pub fn is_replacement(register: Register, left: Run, away: [Run], run: Run) -> Bool {
  proved require left.is_on(register), run.is_on(register)
  proved require away.size > 0, are_on(register, away)

  last = away[away.size - 1]
  not is_reset(register, left, away[0])
    and is_reset(register, last, run)
    and register.can_reach(0, run.value, run.first - last.last)
}

// Says whether the step from these runs to the next is possible, and smaller than what they gained
// by possible steps. It's then likelier to be more of their count, which happens to pass an old
// one.
pub fn outruns_step(register: Register, runs: [Run], next: Run) -> Bool {
  proved require runs.size > 0, next.is_on(register), are_on(register, runs)

  last = runs[runs.size - 1]
  if is_reset(register, last, next) { return false }

  var to_gain = register.distance(last.value, next.value)
  for at in 1..runs.size {
    if is_reset(register, runs[at - 1], runs[at]) { continue }
    to_gain -= register.distance(runs[at - 1].value, runs[at].value)
    if to_gain < 0 { return true }
  }

  false
}

// Says whether a register moved further than it can in one half hour.
pub fn is_jump(register: Register, from: Run, to: Run) -> Bool {
  proved require from.is_on(register), to.is_on(register)

  not register.can_reach(from.value, to.value, 1)
}

pub fn is_reset(register: Register, from: Run, to: Run) -> Bool {
  proved require from.is_on(register), to.is_on(register)

  not can_follow(register, from, to) and not can_rise(register, from, to)
}
