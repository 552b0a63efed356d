// Learns one household's usual day, and makes estimates from it.

import ./calendar { Day, HalfHour, Slot, half_hours_per_day }
import ./register { MaxUsage }

// A mean is kept in millionths of a unit, since a coarse register gains less than one unit in a
// typical half hour.
const parts_per_unit = 1_000_000

const peak_weight = 1_000_000_000

type Tally { energy: i128 = 0, half_hours: Int = 0 }

// Says that its mean fits in an Int.
spec fn Tally.is_in_range(self) -> Bool {
  @half_hours >= 0 and 0 <= @energy <= @half_hours * Int.max_value()
}

fn Tally.plus(self, other: Tally) -> Tally {
  proved require @is_in_range(), other.is_in_range()
  proved require @half_hours + other.half_hours <= Int.max_value()

  Tally { energy: @energy + other.energy, half_hours: @half_hours + other.half_hours }
}

pub type Pattern { by_slot: [Tally; slot_count], overall: Tally }
  claim every tally in @by_slot { tally.is_in_range() }
  claim @overall.is_in_range()
  claim every tally in @by_slot { tally.half_hours <= @overall.half_hours }
  claim @overall.half_hours <= Size.largest()

const slot_count = Day.all.size * half_hours_per_day

fn index_of(day: Day, half_hour: HalfHour) -> Int { Int(day) * half_hours_per_day + half_hour }

pub fn Pattern.new() -> Pattern {
  Pattern { by_slot: [Tally {}; slot_count], overall: Tally {} }
}

pub spec fn Pattern.half_hours_seen(self) -> Int { @overall.half_hours }

pub fn Pattern.is_empty(self) -> Bool { @overall.half_hours == 0 }

// Records the energy that was used over some half hours. If there are several, it says nothing
// about any one of them, and only counts toward the overall mean.
pub fn Pattern.observe(edit self, slots: [Slot], energy: Int) {
  proved require 0 <= energy <= slots.size * Int.max_value()
  proved require @half_hours_seen() + slots.size <= Size.largest()
  claim @half_hours_seen() == (old self).half_hours_seen() + slots.size

  seen = Tally { energy, half_hours: slots.size }
  @overall = @overall.plus(seen)
  if slots is [slot] {
    at = index_of(slot.day, slot.half_hour)
    @by_slot[at] = @by_slot[at].plus(seen)
  }
}

// Returns what was measured at this time of day, on the most similar days that have anything.
fn Pattern.evidence(self, slot: Slot) -> Tally {
  claim result.is_in_range()
  claim @is_empty() or result.half_hours > 0

  same_day = @by_slot[index_of(slot.day, slot.half_hour)]
  if same_day.half_hours > 0 { return same_day }

  var similar_days = Tally {}, all_days = Tally {}
  for day in Day.all {
    tally = @by_slot[index_of(day, slot.half_hour)]
    all_days = all_days.plus(tally)
    if day.is_off() == slot.day.is_off() { similar_days = similar_days.plus(tally) }
  }

  if similar_days.half_hours > 0 { return similar_days }
  if all_days.half_hours > 0 { all_days } else { @overall }
}

// Returns the usual usage, in parts of a unit.
fn Pattern.usual(self, slot: Slot) -> i128 {
  require not @is_empty()
  claim 0 <= result <= Int.max_value() * parts_per_unit

  tally = @evidence(slot)
  count = i128(tally.half_hours)

  // The whole units are divided first, so that no row is long enough to overflow.
  whole = tally.energy / count
  whole * parts_per_unit + (tally.energy - whole * count) * parts_per_unit / count
}

// Weighs each half hour by its usual usage. None gets 0, since a gap's energy has to go somewhere
// even if the meter is usually idle then.
pub fn Pattern.weights(self, slots: [Slot]) -> List<u32> {
  require not @is_empty()
  claim result.size == slots.size
  claim every weight in result { weight > 0 }

  means = slots.map(slot => @usual(slot))
  var peak: i128 = 1
  for mean in means { peak = max(peak, mean) }

  // This keeps each weight within a u32.
  prove every mean in means {
    0 <= mean <= peak and mean * peak_weight / peak <= peak_weight
  }

  means.map(mean => max(u32(mean * peak_weight / peak), 1))
}

// Fills usage with the usual amounts, for half hours whose total isn't known. Each is cut to
// max_usage, since it may have been learned from a larger meter.
pub fn Pattern.project(self, slots: [Slot], max_usage: MaxUsage, edit usage: [Int]) {
  require not @is_empty(), usage.size == slots.size
  claim every amount in usage { 0 <= amount <= max_usage }

  var carry: i128 = parts_per_unit / 2
  for at, slot in slots {
    // Only a fraction of a unit is carried to the next half hour.
    invariant 0 <= carry < parts_per_unit

    due = @usual(slot) + carry
    usage[at] = min(Int(due / parts_per_unit), max_usage)
    carry = due % parts_per_unit
  }
}
