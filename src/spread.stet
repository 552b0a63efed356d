// Shares a known amount of energy among the half hours of a gap.

// Fills usage in proportion to the weights. What doesn't fit under max_usage in one half hour goes
// to the others, again in proportion.
pub fn spread(energy: Int, take weights: List<u32>, max_usage: Int, edit usage: [Int]) {
  require usage.size == weights.size, usage.size > 0, max_usage >= 1
  proved require 0 <= energy <= weights.size * max_usage
  proved require every weight in weights { weight > 0 }
  claim usage.sum() == energy
  claim every share in usage { 0 <= share <= max_usage }

  (rest, total_weight) = set_aside_full(energy, edit weights, max_usage)

  // Each remainder is carried forward, so that rounding loses nothing. Starting from a half rounds
  // the running total to the nearest unit.
  var carry = total_weight / 2
  for at, weight in weights {
    invariant 0 <= carry < total_weight
    invariant every share in usage[..at] { 0 <= share <= max_usage }
    invariant (usage[..at].sum() - full_energy(weights[..at], max_usage)) * total_weight + carry
      == rest * weights[..at].sum() + total_weight / 2

    if weight == 0 {
      usage[at] = max_usage
    } else {
      due = i128(rest) * i128(weight) + carry
      usage[at] = Int(due / total_weight)
      carry = due % total_weight
    }
  }
}

spec fn full_energy(weights: [u32], max_usage: Int) -> Int {
  weights.count(weight => weight == 0) * max_usage
}

// Zeroes the weight of each half hour whose share would be over the maximum. Returns the energy and
// the weight that are left for the others.
fn set_aside_full(energy: Int, edit weights: [u32], max_usage: Int) -> (Int, i128) {
  proved require max_usage >= 1, weights.size > 0
  proved require 0 <= energy <= weights.size * max_usage
  proved require every weight in weights { weight > 0 }
  claim result.0 >= 0 and result.0 + full_energy(weights, max_usage) == energy
  claim result.1 > 0 and result.1 == weights.sum()
  claim every weight in weights { result.0 * weight <= max_usage * result.1 }

  var rest = energy, total_weight: i128 = 0
  for weight in weights { total_weight += i128(weight) }

  // Filling one half hour raises the shares of the others, so it takes another pass to check them.
  loop {
    invariant rest >= 0 and rest + full_energy(weights, max_usage) == energy
    invariant total_weight > 0 and total_weight == weights.sum()
    decreases rest

    spec rest_before = rest
    var all_fit = true
    for at in 0..weights.size {
      invariant rest >= 0 and rest + full_energy(weights, max_usage) == energy
      invariant total_weight > 0 and total_weight == weights.sum()
      invariant rest <= rest_before and (all_fit or rest < rest_before)
      invariant if all_fit {
        every weight in weights[..at] { rest * weight <= max_usage * total_weight }
      }

      weight = i128(weights[at])
      limit = i128(max_usage).checked_mul(total_weight) else continue  // No share is that large.
      if i128(rest) * weight > limit {
        weights[at] = 0
        rest -= max_usage
        total_weight -= weight
        all_fit = false
        prove if weights.sum() == 0 { weights.count(each => each == 0) == weights.size }
        prove rest > 0
      }
    }

    if all_fit { return (rest, total_weight) }
  }
}
