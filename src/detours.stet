// A detour is what a register sends between jumping away from its count and resuming that.
//
// Two callers go through runs in order, note each jump as a Departure, and ask find_resumed about
// it. They differ in what they then do:
//
// - cleaning.stet has one chain, which is taken as the meter's. It deletes the detour's runs, and
//   their departures go with them.
// - counts.stet doesn't know yet which count is the meter's. It deletes no run and keeps the
//   detour's departures, since that count may be resumed too. No search has rid its runs of
//   fillers, so it also limits which of them may be resumed.

import ./calendar { half_hours_per_day }
import ./register { Register }
import ./runs { Run, are_on }
import ./steps { can_follow, can_rise, is_between, is_jump, is_reset }

// After longer than this, a second replacement could too easily pass for the first meter's return.
pub const max_detour = 7 * half_hours_per_day

// A jump that a later run may take back. These are the places of the run that the register left,
// and of the first that it sent while it was away.
pub data Departure { left: Size, jumped_to: Size }

// Returns the place of the earlier run whose count this one resumes, given that it's a jump from
// the last of them. It first forgets the departures that are too old for that.
pub fn find_resumed(
  register: Register,
  earlier: [Run],
  run: Run,
  edit departures: List<Departure>,
  may_resume: fn(Size) -> Bool,
) -> Size? {
  proved require are_on(register, earlier),
    run.is_on(register),
    leave_before(departures, earlier.size)

  departures.retain(each => run.first - earlier[each.left].last <= max_detour)

  var resumed: Size? = none
  for each in reverse departures {
    last = resumed else earlier.size - 1
    if each.jumped_to <= last
        and may_resume(each.left)
        and resumes(register, earlier[each.left], earlier[each.jumped_to..=last], run) {
      resumed = each.left

      // Detours may be nested, so if this is still a jump, it can be the end of another too.
      if not is_jump(register, earlier[each.left], run) { break }
    }
  }

  resumed
}

// Says that each departure left a run before the place end.
pub spec fn leave_before(departures: [Departure], end: Int) -> Bool {
  every each in departures { each.left < end }
}

// Says whether a run goes back to the count that the register left, after the runs that it sent
// while it was away.
fn resumes(register: Register, left: Run, away: [Run], run: Run) -> Bool {
  proved require left.is_on(register), run.is_on(register)
  proved require away.size > 0, are_on(register, away)

  (jumped_to, last) = (away[0], away[away.size - 1])
  if is_reset(register, left, run) { return false }

  // An outage can make time for one of a detour's jumps, so that only the other is a reset. That
  // jump then passes over the count at the detour's far end.
  match (is_reset(register, left, jumped_to), is_reset(register, last, run)) {
    (false, false) => false
    (true, false) => is_between(register, last, left, run) and not outruns_step(register, away, run)
    (false, true) => {
      register.distance(left.value, run.value) < register.distance(left.value, jumped_to.value)
        and not is_replacement(register, left, away, run)
    }

    // It may have rolled over meanwhile. But if a rollover would reach the value that it jumped to
    // as well, those are likelier to be two new meters, which both start low.
    (true, true) => can_rise(register, left, run)
      or not can_follow(register, left, Run { ..run, value: jumped_to.value })
  }
}

// Says whether a register left by a possible leap, and was then reset to what a new meter could
// show.
pub fn is_replacement(register: Register, left: Run, away: [Run], run: Run) -> Bool {
  proved require left.is_on(register), run.is_on(register)
  proved require away.size > 0, are_on(register, away)

  last = away[away.size - 1]
  not is_reset(register, left, away[0])
    and is_reset(register, last, run)
    and register.can_reach(0, run.value, run.first - last.last)
}

// Says whether the step from these runs to the next is possible, and smaller than what they gained
// by possible steps. It's then likelier to be more of their count, which happens to pass an old
// one.
pub fn outruns_step(register: Register, runs: [Run], next: Run) -> Bool {
  proved require runs.size > 0, next.is_on(register), are_on(register, runs)

  last = runs[runs.size - 1]
  if is_reset(register, last, next) { return false }

  var to_gain = register.distance(last.value, next.value)
  for at in 1..runs.size {
    if is_reset(register, runs[at - 1], runs[at]) { continue }
    to_gain -= register.distance(runs[at - 1].value, runs[at].value)
    if to_gain < 0 { return true }
  }

  false
}
