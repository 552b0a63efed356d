// Decides which count is the meter's, where one interrupts another.
//
// Every repeat is counted here, so an empty house has its full weight. So does a filler, but the
// count that goes on around it gives it away.

import ./counts { Count, Member, is_close, is_within }
import ./register { Register }
import ./runs { Run, are_on }
import ./search { max_credited_repeats }
import ./steps { is_on_way }
import ./verdict { Recorded }

// What the counts say of a run.
pub type Finding =
  | nothing
  // It isn't the meter's.
  | foreign
  // The meter's count leaves off or resumes here.
  | borders_detour

// What speaks for and against a count, and whether it has lost to another.
data Contender {
  // The places of its first and last runs.
  first: Size,
  last: Size,
  readings: i128,
  rises: Bool,
  // Most of its gain is one step while it's away, so it could as well be two counts.
  is_far_fetched: Bool,
  // It never stays for more than a few hours.
  is_brief: Bool,
  is_recorded: Bool,
  has_lost: Bool = false,
}

fn Contender.new(register: Register, runs: [Run], recorded: Recorded, count: Count) -> Contender {
  proved require are_on(register, runs), is_within(count, runs.size)

  var gain: i128 = 0, most_away = 0
  for at in 1..count.size {
    (from, to) = (count[at - 1].place, count[at].place)
    step = register.distance(runs[from].value, runs[to].value)
    gain += step
    if to > from + 1 { most_away = max(most_away, step) }
  }

  (first, last) = (count[0].place, count[count.size - 1].place)
  Contender {
    first,
    last,
    readings: count.sum(member => i128(runs[member.place].times_shown)),
    rises: gain > 0,
    is_far_fetched: most_away > gain / 2 and not is_close(register, most_away),
    is_brief: count.all(member => not member.is_lasting),
    is_recorded: recorded.covers(first, runs.size) or recorded.covers(last, runs.size),
  }
}

// Says whether a count is the meter's, and a rival between two of its members isn't.
fn Contender.beats(self, rival: Contender, left: Member, back: Member) -> Bool {
  has_more = @readings > rival.readings
  take_turns = rival.first < left.place or rival.last > back.place
  if take_turns and @rises and rival.rises {
    return has_more and not @is_far_fetched and not @is_recorded and not rival.is_recorded
  }

  is_detour = @first < rival.first and rival.last < @last
  if is_detour { return has_more or (left.is_lasting and back.is_lasting) }

  // An empty house's batch can begin or end in a fault that recurs.
  has_more and not @rises and rival.is_brief and not rival.is_recorded
}

// Returns a finding for each run.
pub fn weigh(register: Register, runs: [Run], recorded: Recorded) -> List<Finding> {
  proved require are_on(register, runs)
  claim result.size == runs.size

  found = counts.find(register, runs, recorded)
  var all = found.map(count => Contender(register, runs, recorded, count))
  owners = find_owners(found, runs.size)

  // The largest go first, since a count that has lost can't beat another.
  var findings = List.filled(runs.size, Finding.nothing)
  for id in reverse List.filled_by(all.size, at => at).sorted_by(at => all[at].readings) {
    if all[id].has_lost { continue }
    for at in 1..found[id].size {
      (left, back) = (found[id][at - 1], found[id][at])
      (from, to) = (left.place, back.place)
      if to > from + 1 and contest(runs, owners, id, left, back, edit all) {
        reject_between(register, runs[from..=to], edit findings[from..=to])
      }
    }
  }

  for place, owner in owners {
    if owner is some(id) and all[id].has_lost { findings[place] = :foreign }
  }

  findings
}

spec fn are_below(owners: [Size?], limit: Int) -> Bool {
  every owner in owners {
    if owner is some(id) { id < limit }
  }
}

// Says which count each run is in, if any.
fn find_owners(found: [Count], total_runs: Size) -> List<Size?> {
  proved require every count in found { is_within(count, total_runs) }
  claim result.size == total_runs and are_below(result, found.size)

  var owners: List<Size?> = List.filled(total_runs, none)
  for id, count in found {
    for member in count { owners[member.place] = id }
  }

  owners
}

// Sets a count against each rival between two of its members, and says whether all that's between
// them is to be rejected.
fn contest(
  runs: [Run],
  owners: [Size?],
  id: Size,
  left: Member,
  back: Member,
  edit all: [Contender],
) -> Bool {
  proved require left.place < back.place < runs.size, owners.size == runs.size
  proved require id < all.size, are_below(owners, all.size)

  (contender, from, to) = (all[id], runs[left.place], runs[back.place])
  is_idle = from.value == to.value
  if is_idle and from.value == 0 { return false }  // Zeros have their own rules.

  // The search deals with mere noise, unless it gives what's beside that too little credit.
  var is_needed = is_idle or max(from.times_shown, to.times_shown) > max_credited_repeats
  var has_won = true
  for owner in owners[left.place + 1..back.place] {
    edit rival = all[owner else continue]
    if contender.beats(rival, left, back) { rival.has_lost = true }

    // A standstill holds even against a rival that may be the meter's elsewhere.
    holds = is_idle and contender.first < rival.first and contender.readings > rival.readings
    if not (rival.has_lost or holds) { has_won = false }
    is_needed = true
  }

  has_won and is_needed
}

// A reading on the way is left alone, since rejecting it could make time for a rollover. So are
// zeros, which have their own rules, unless the register comes back from them unmoved.
fn reject_between(register: Register, runs: [Run], edit findings: [Finding]) {
  proved require runs.size > 0, findings.size == runs.size, are_on(register, runs)

  last = runs.size - 1
  is_idle = runs[0].value == runs[last].value
  for at, run in runs {
    if (run.value != 0 or is_idle) and not is_on_way(register, runs[0], run, runs[last]) {
      findings[at] = :foreign
    } else if (at == 0 or at == last) and findings[at] is :nothing {
      findings[at] = :borders_detour
    }
  }
}
