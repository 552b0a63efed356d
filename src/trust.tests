import random
import ./notation { chosen, unmarked }

const four_digits = Register(4, 100)

const fitted = Recorded { first: true }
const removed = Recorded { final: true }

test "a recorded reading needs no others to agree, but those across a reset from it still do" {
  expect chosen("5000 5010 5020 {each(0, 2000, 9999)}", removed) == "TTTT"
  expect chosen("{each(0, 2000, 9999)} 5000 5010 5020", fitted) == "TTTT"
  expect chosen("100 120 7000", removed) == "..T"
  expect chosen("7000 100 120", fitted) == "T.."
  expect chosen("7000 100", Recorded { first: true, final: true }) == "TT"
}

test "a recorded reading that the dial can't show vouches for nothing" {
  expect chosen("100 110 120 7000 {each("-", "12345")}", removed) == "TTT.."
  expect chosen("{each("-", "12345")} 7000 100 110 120", fitted) == "..TTT"
}

test "a final reading alone finds out a spike, a stuck register or a detour" {
  expect chosen("100 110 120 190 130", removed) == "TTT.T"
  expect chosen("100 110 110 110 110 400", removed) == "TT...T"
  expect chosen("5000..5002 7000..7019 5070", removed) == "TTT....................T"
}

test "a recorded reading is kept beyond any burst of nonsense" {
  noise = "3000..2901"
  expect chosen("5000..5004 {noise} 5100", removed) == "TTTTT{".".repeat(100)}T"
  expect chosen("5000 {noise} 5100..5104", fitted) == "T{".".repeat(100)}TTTTT"
}

test "three readings that agree with a record are kept beyond any burst of nonsense" {
  noise = "3000..2901"
  dots = ".".repeat(100)
  expect chosen("5000*3 {noise} 5000", removed) == "TTT{dots}T"
  expect chosen("5000 {noise} 5100..5102", fitted) == "T{dots}TTT"
  expect chosen("5000..5001 {noise} 5100", removed) == "..{dots}T"
}

test "a first reading of 0 can begin a detour, and doesn't vouch for a dead meter's zeros" {
  expect chosen("0 7000..7019 50..52", fitted) == "T....................TTT"
  expect chosen("0 0 0 0 {each("300..302", "5000..5002")}", fitted) == "T...TTT"
}

test "a final reading confirms zeros, but not a filler of nines" {
  expect chosen("5000 5010 5020 0 0 0", removed) == "TTTTTT"
  expect chosen("5000 5010 5020 9999 9999 9999", removed) == "TTT..T"
}

type Usage = Int where 0 <= it <= 12

test "the search agrees with the shortcut for a row that only has gaps" (
  start: u8,
  steps: List<(Usage, Bool)>,
  recorded: Recorded,
) {
  register = Register(2, 12)
  var total = Int(start), readings = List<Int>()
  for (usage, has_arrived) in steps {
    total = (total + usage) % 100
    readings.push(if has_arrived { total } else { -1 })
  }

  expect is_clean(register, readings, unmarked(readings.size))
  expect search(register, readings, unmarked(readings.size), recorded) == steps.map(step => step.1)
}

test "the search gives a step the same time as its verdict does" (cells: List<(Usage, Bool)>) {
  register = Register(1, 2)
  readings = cells.map(cell => Int(cell.0))
  marks: List<u8> = cells.map(cell => if cell.1 { 1 } else { 0 })
  runs = find_runs(register, readings, marks)
  for at, to in runs {
    for from in runs[..at] {
      expect can_follow(register, from, to)
        == can_step(register, readings, marks, from.last, to.first)
    }
  }
}

fn score_of(runs: [Run], chosen: [Int]) -> Int {
  var score = chosen.sum(at => credit_for(runs[at]))
  for at in 1..chosen.size {
    (from, to) = (chosen[at - 1], chosen[at])
    score -= link_cost(four_digits, runs[from], runs[from + 1..to], runs[to])
  }

  score
}

test "the search does as well as trying every chain" (seed: u32) {
  var rng = random.new(seed)
  readings = List.filled_by(9, _ => (9700 + 50 * rng.below(12)) % 10_000)
  runs = find_runs(four_digits, readings, unmarked(9))
  indexes = List.filled_by(runs.size, at => at)
  scores = List.filled_by(1 << runs.size, mask => {
    score_of(runs, indexes.filter(at => ((mask >> at) & 1) == 1))
  })

  found = best_chain(four_digits, runs, Recorded {})
  expect scores.max() == score_of(runs, indexes.filter(at => found.has(runs[at])))
}
