// Helpers for the tests that draw a meter whose usage is known, and then damage its readings.

import random
import ./register { Meter }

// This dial is too large to go around in a gap, or for noise to pass for its count.
pub const large_dial = Meter { digits: 15, max_usage: 100 }

// Returns the readings of a meter that runs at about half of its maximum load.
pub fn counting(from: Int, count: Int, edit rng: random.Rng) -> List<Int> {
  var readings: List<Int> = [from]
  for at in 1..count { readings.push(readings[at - 1] + 40 + rng.below(21)) }
  readings
}

pub type Outage = silence | zeros | noise

pub fn Outage.reading(self, edit rng: random.Rng) -> Int {
  match self {
    :silence => -1
    :zeros => 0
    :noise => rng.below(10.pow(large_dial.digits))
  }
}

// How many half hours a household takes to use a kWh.
pub const paces = [1, 10, 50, 100_000]

// Returns the columns whose readings arrived, but aren't the true ones.
pub fn false_columns(readings: [Int], truth: [Int]) -> List<Int> {
  List
    .filled_by(readings.size, at => at)
    .filter(at => readings[at] != truth[at] and readings[at] != -1)
}
