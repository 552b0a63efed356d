// Sorts a meter's runs into counts. A count is what one register shows as time goes by, and it's
// followed through whatever interrupts it for up to a week.

import ./calendar { half_hours_per_day }
import ./detours { Departure, find_resumed, is_replacement, leave_before, max_detour, outruns_step }
import ./register { Register }
import ./runs { Run, are_on, readings_in }
import ./steps { can_follow, is_jump, is_on_way, is_reset }
import ./verdict { Recorded }

// Fewer readings than this can agree by chance.
pub const min_agreeing = 3
const few_hours = half_hours_per_day / 2

// What can be said for a run, mostly from the spell of possible steps that it's in.
type Support =
  // It's a dead meter's zeros, or in a burst of noise.
  | nonsense
  // It's one reading that may be a spike.
  | lone
  // Its spell has two readings, or one value for less than a day, so it may be a filler.
  | doubtful
  // It would be one of those, but it's part of an interrupted standstill.
  | repeated
  // Its spell is over in a few hours.
  | brief
  | lasting

// Says whether a run can begin a count, or interrupt one.
fn Support.is_heard(self) -> Bool { self is not :nonsense | :lone }

// Says whether a run's spell is more than chance or a filler would give.
fn Support.is_solid(self) -> Bool { self is :brief | :lasting }

// Says whether a run is weak enough to be taken into a count that passes through its value.
fn Support.can_be_picked_up(self) -> Bool { self is :lone | :doubtful }

// The runs that one register showed, in order.
pub type Count = List<Member>

// A run of a count, and its place in the list of all runs.
pub data Member { place: Size, is_lasting: Bool }

// Says that each run's successor in its count, if it has one, is a later run.
spec fn lead_on(next: [Size?]) -> Bool {
  every from, each in next {
    if each is some(to) { from < to < next.size }
  }
}

pub spec fn is_within(count: [Member], total_runs: Int) -> Bool {
  count.size > 0 and every member in count { member.place < total_runs }
}

// Returns the counts in the order that they begin. Nonsense and spikes are in none.
pub fn find(register: Register, runs: [Run], recorded: Recorded) -> List<Count> {
  proved require are_on(register, runs)
  claim every count in result { is_within(count, runs.size) }

  var support = find_support(register, runs, recorded)
  var next = link_standstills(register, runs)
  var is_return = List.filled(runs.size, false)
  for at, each in next {
    if each is some(to) { is_return[to] = true }
    if (is_return[at] or each is not none) and not support[at].is_solid() {
      support[at] = :repeated
    }
  }

  link_others(register, runs, support, is_return, edit next)
  gather(support, next)
}

fn find_support(register: Register, runs: [Run], recorded: Recorded) -> List<Support> {
  proved require are_on(register, runs)
  claim result.size == runs.size

  var by_spell = List<Support>()
  for last, run in runs {
    invariant by_spell.size <= last and (last < runs.size or by_spell.size == last)

    if runs.get(last + 1) is some(after) and can_follow(register, run, after) { continue }

    first = by_spell.size
    has_record = recorded.covers(first, runs.size) or recorded.covers(last, runs.size)
    is_at_end = first == 0 or last == runs.size - 1
    by_spell.grow_to(last + 1, support_of(runs[first..=last], has_record, is_at_end))
  }

  // Noise can begin or end with a reading that's a possible step by chance.
  List.filled_by(runs.size, at => {
    is_beside_lone = by_spell.get(at - 1) == :lone or by_spell.get(at + 1) == :lone
    if not is_beside_lone or runs[at].times_shown > 1 or recorded.covers(at, runs.size) {
      return by_spell[at]
    }

    if by_spell[at].is_heard() { Support.lone } else { Support.nonsense }
  })
}

fn support_of(spell: [Run], has_record: Bool, is_at_end: Bool) -> Support {
  proved require spell.size > 0

  readings = readings_in(spell)
  half_hours = spell[spell.size - 1].last - spell[0].first + 1
  if not has_record {
    if spell.size == 1 and spell[0].value == 0 { return :nonsense }

    // At an end, the batch may have cut a longer spell short.
    if readings == 1 and not is_at_end { return :lone }
    if readings < min_agreeing or (spell.size == 1 and half_hours < half_hours_per_day) {
      return :doubtful
    }
  }

  if half_hours > few_hours { :lasting } else { :brief }
}

// Links the parts of each interrupted standstill. Coming back to the very same value needs no jump
// to show it, so this works however near the count the interruption is.
fn link_standstills(register: Register, runs: [Run]) -> List<Size?> {
  proved require are_on(register, runs)
  claim result.size == runs.size and lead_on(result)

  var standstills = Map<Int, List<Size>>()
  for run in runs {
    invariant every _, places in standstills { places.is_empty() }

    if run.times_shown >= min_agreeing and run.value != 0 { standstills[run.value] = [] }
  }

  for at, run in runs {
    invariant every _, places in standstills {
      every place in places { place < runs.size }
    }

    if edit standstills.get(run.value) is some(places) { places.push(at) }
  }

  var next: List<Size?> = List.filled(runs.size, none)
  for _, places in standstills {
    total = places.sum(place => i128(runs[place].times_shown))
    var before: i128 = 0
    for at in 1..places.size {
      (from, to) = (places[at - 1], places[at])
      before += runs[from].times_shown
      if to > from + 1 and is_interruption(register, runs[from..=to], before, total - before) {
        next[from] = to
      }
    }
  }

  next
}

// Says whether the first and last of these runs are one standstill, whose value has this many
// readings before and after the others.
fn is_interruption(register: Register, runs: [Run], before: i128, after: i128) -> Bool {
  proved require runs.size > 2, are_on(register, runs)

  (left, away, back) = (runs[0], runs[1..runs.size - 1], runs[runs.size - 1])
  if back.first - left.last > max_detour { return false }

  // A register that caught up and was replaced would have counted on from its leap until then.
  has_counted_on = away.size == 1 or not is_reset(register, away[0], away[away.size - 1])
  if has_counted_on and is_replacement(register, left, away, back) { return false }

  // The register jumped if it neither counted away nor counted its way back. A day's readings on
  // each side then outweigh anything between them.
  has_jumped = is_jump(register, left, away[0]) and not outruns_step(register, away, back)
  if has_jumped and min(before, after) >= half_hours_per_day { return true }

  // Otherwise the interruption needs fewer readings than a day's, and than the standstill. After a
  // jump, the longer side speaks for both, since even one reading of the very same value is
  // unlikely to be chance. With no jump, one side may be stale readings or a count that passes that
  // value, so the shorter side has to outweigh the interruption too.
  weight = if has_jumped { max(before, after) } else { min(before, after) }
  readings_in(away) < min(weight, half_hours_per_day)
}

// The runs whose support is_heard.
data Heard { runs: List<Run>, support: List<Support> } where support.size == runs.size

// Links each other run to the count that it resumes, or else to the run before if it can follow
// that.
fn link_others(
  register: Register,
  runs: [Run],
  support: [Support],
  is_return: [Bool],
  edit next: [Size?],
) {
  proved require are_on(register, runs), lead_on(next)
  proved require support.size == runs.size, is_return.size == runs.size, next.size == runs.size
  claim lead_on(next)

  var places = List<Size>()
  for place, each in support {
    invariant every at, earlier in places {
      earlier < place and every before in 0..at { places[before] < earlier }
    }

    if each.is_heard() { places.push(place) }
  }

  heard = Heard { runs: places.map(at => runs[at]), support: places.map(at => support[at]) }
  var departures = List<Departure>()
  for at in 1..places.size {
    (previous, place) = (at - 1, places[at])
    is_open = next[places[previous]] is none
    var resumed: Size? = none
    if is_jump(register, heard.runs[previous], heard.runs[at]) {
      if not is_return[place] { resumed = heard.resume(register, at, edit departures) }
      if is_open { departures.push(Departure { left: previous, jumped_to: at }) }
    }

    follows = is_open and not is_return[place] and heard.may_join(register, previous, at)
    if resumed is not none or follows {
      join(register, runs, support, places[resumed else previous], place, edit next)
    }
  }
}

// Returns the earlier run whose count this one resumes, and brings the departures up to date.
fn Heard.resume(self, register: Register, at: Size, edit departures: List<Departure>) -> Size? {
  proved require are_on(register, @runs), at < @runs.size
  proved require leave_before(departures, at)
  claim leave_before(departures, at)
  claim if result is some(left) { left < at }

  run = @runs[at]
  left = try find_resumed(
    register,
    @runs[..at],
    run,
    edit departures,
    from => @may_join(register, from, at),
  )

  // A count that's resumed far ahead may have been taken over, and can still be resumed again.
  for edit each in departures {
    if each.left == left { each.jumped_to = at }
  }

  if not is_jump(register, @runs[left], run) { departures.retain(each => each.left != left) }
  left
}

// A filler is within reach of any count after long enough, so it has to be close to be part of one.
fn Heard.may_join(self, register: Register, from: Size, to: Size) -> Bool {
  proved require from < to < @runs.size, are_on(register, @runs)

  are_solid = @support[from].is_solid() and @support[to].is_solid()
  step = register.distance(@runs[from].value, @runs[to].value)
  (are_solid or is_close(register, step)) and not is_reset(register, @runs[from], @runs[to])
}

// Says whether a step is so small that nonsense would seldom make it. A random value lands in a
// given hundredth of the dial once in a hundred times, whatever the dial's size. On a small dial,
// that can be less than a true count gains in half an hour, so one maximum is always close.
pub fn is_close(register: Register, step: Int) -> Bool {
  step <= max(register.max_usage, register.dial_size / 100)
}

// Links two runs, by way of any weak readings between them that their count could have shown.
fn join(
  register: Register,
  runs: [Run],
  support: [Support],
  from: Size,
  to: Size,
  edit next: [Size?],
) {
  proved require from < to < runs.size, support.size == runs.size, next.size == runs.size
  proved require are_on(register, runs), lead_on(next)
  claim lead_on(next)

  var last = from
  for at in from + 1..to {
    if support[at].can_be_picked_up()
        and is_on_way(register, runs[last], runs[at], runs[to])
        and can_follow(register, runs[last], runs[at])
        and can_follow(register, runs[at], runs[to]) {
      next[last] = at
      last = at
    }
  }

  next[last] = to
}

// If two counts lead to one run, the earlier count gets it.
fn gather(support: [Support], next: [Size?]) -> List<Count> {
  proved require next.size == support.size, lead_on(next)
  claim every count in result { is_within(count, next.size) }

  var counts = List<Count>(), is_taken = List.filled(next.size, false)
  for first, each in support {
    if not each.is_heard() { continue }

    var count: Count = [], ahead: Size? = first
    while ahead is some(place) and not is_taken[place] {
      decreases next.size - (ahead else next.size)

      count.push(Member { place, is_lasting: support[place] is :lasting })
      is_taken[place] = true
      ahead = next[place]
    }

    if not count.is_empty() { counts.push(count) }
  }

  counts
}
