fn shares(energy: Int, weights: [u32], max_usage: Int) -> List<Int> {
  var usage = List.filled(weights.size, -1)
  spread(energy, weights, max_usage, edit usage)
  usage
}

test "energy follows the weights" {
  expect shares(60, [1, 2, 3], 100) == [10, 20, 30]
  expect shares(0, [1, 2, 3], 100) == [0, 0, 0]
}

test "a few units are spaced through the gap, and don't pile up at one end" {
  expect shares(2, [1, 1, 1, 1, 1, 1], 100) == [0, 1, 0, 0, 1, 0]
}

test "what's over the maximum goes to both sides, in proportion" {
  expect shares(190, [1, 50, 2], 100) == [30, 100, 60]
  expect shares(250, [1, 10, 100], 100) == [50, 100, 100]
  expect shares(300, [1, 10, 100], 100) == [100, 100, 100]
}

type Weight = u32 where it > 0

test "a heavier half hour never gets less, apart from rounding" (weights: List<Weight>, n: u32) {
  if weights.is_empty() { return }
  energy = Int(n) % (weights.size * 1000 + 1)
  usage = shares(energy, weights.map(weight => u32(weight)), 1000)
  expect usage.sum() == energy
  for a in 0..usage.size {
    for b in 0..usage.size {
      if weights[a] >= weights[b] { expect usage[a] >= usage[b] - 1 }
    }
  }
}
