import random
import ./notation { house, unmarked }
import ./runs { find_runs }
import ./verdict { can_step }

type Reading = Int where 0 <= it <= 12

test "the search gives a step the same time as its verdict does" (cells: List<(Reading, Bool)>) {
  register = Register(1, 2)
  readings = cells.map(cell => Int(cell.0))
  marks: List<u8> = cells.map(cell => if cell.1 { 1 } else { 0 })
  runs = find_runs(register, readings, marks)
  for at, to in runs {
    for from in runs[..at] {
      expect can_follow(register, from, to)
        == can_step(register, readings, marks, from.last, to.first)
    }
  }
}

fn score_of(runs: [Run], chosen: [Int]) -> Int {
  var score = chosen.sum(at => credit_for(runs[at]))
  for at in 1..chosen.size {
    (from, to) = (chosen[at - 1], chosen[at])
    score -= link_cost(house.register(), runs[from], runs[from + 1..to], runs[to])
  }

  score
}

test "the search does as well as trying every chain" (seed: u32) {
  var rng = random.new(seed)
  readings = List.filled_by(9, _ => (9700 + 50 * rng.below(12)) % 10_000)
  runs = find_runs(house.register(), readings, unmarked(9))
  indexes = List.filled_by(runs.size, at => at)
  scores = List.filled_by(1 << runs.size, mask => {
    score_of(runs, indexes.filter(at => ((mask >> at) & 1) == 1))
  })

  found = best_chain(house.register(), runs, Recorded {})
  expect scores.max() == score_of(runs, indexes.filter(at => found.has(runs[at])))
}
