import random

const four_digits = Register(4, 100)

fn unmarked(size: Size) -> List<u8> { List.filled(size, u8(0)) }

// Draws a T for each trusted reading, and a dot for each other.
fn drawn(readings: [Int], recorded: Recorded = Recorded {}) -> Text {
  choose(four_digits, readings, unmarked(readings.size), recorded)
    .map(is_trusted => if is_trusted { "T" } else { "." })
    .join("")
}

test "readings that the dial can't show are passed over" {
  expect drawn([100, -1, 100, 10_000, 130]) == "T.T.T"
  expect drawn([-1, -1]) == ".."
  expect drawn([]) == ""
}

test "a spike or a dip is rejected wherever it is" {
  expect drawn([7000, 110, 120, 130]) == ".TTT"
  expect drawn([100, 7000, 120, 130]) == "T.TT"
  expect drawn([100, 110, 3, 130]) == "TT.T"
  expect drawn([100, 110, 120, 115]) == "TTT."
  expect drawn([100, 7000, 120, 3000, 140]) == "T.T.T"
}

test "a spike that's possible on the way up is found out by what follows" {
  expect drawn([100, 110, 190, 130, 140]) == "TT.TT"
}

test "a rollover is kept through a gap or a spike" {
  expect drawn([9990, -1, 10]) == "T.T"
  expect drawn([9980, 9990, 5555, 10]) == "TT.T"
}

test "a reset needs three readings on each side" {
  expect drawn([5000, 5010, 5020, 0, 10, 20]) == "TTTTTT"
  expect drawn([5000, 5010, 5020, 8000, 8010, 8020]) == "TTTTTT"
  expect drawn([5000, 5010, 5020, 0, 10]) == "TTT.."
  expect drawn([5010, 5020, 0, 10, 20]) == "..TTT"
}

test "no reading is rejected to make time for a rollover" {
  expect drawn([9830, 9840, 9850, 5, 15, 25, 35]) == "TTTTTTT"
  expect drawn([9800, 9800, 9800, 9800, 5, 15, 25]) == "TTTTTTT"
}

test "a rise that's a little too steep costs a reading, and isn't a reset" {
  expect drawn([90, 100, 110, 260, 270, 280]) == "TTT.TT"
}

test "a value that's repeated for days is nonsense if the register comes back" {
  outage = List.filled(500, each(0, 9999, 1234))
  expect drawn([5000, 5010, 5020] + outage + [6000, 6010, 6020]) == "TTT{".".repeat(500)}TTT"
}

test "zeros at either end are a dead meter" {
  expect drawn([0, 0, 0, 0, 300, 310, 320, 0, 0, 0, 0]) == "....TTT...."
}

test "it takes four agreeing readings to outweigh the zeros around them" {
  expect drawn([0, 5000, 0, 5010, 0, 5020, 0]) == "T.T.T.T"
  expect drawn([0, 5000, 0, 5010, 0, 5020, 0, 5030, 0]) == ".T.T.T.T."
}

test "zeros aren't a new meter if a rollover leaps from them" {
  expect drawn(rising(9600, 5) + List.filled(10, 0) + rising(200, 5)) == "TTTTT..........TTTTT"
}

test "repeats are stale only if the register then has to catch up" {
  expect drawn([100, 110, 110, 110, 110, 400, 410]) == "TT...TT"
  expect drawn([100, 110, 110, 110, 110, 200, -1]) == "TTTTTT."
  expect drawn([100, 110, 110, 110, 110, 400]) == "TTTTT."
}

// Noise that happens to lie on the register's path may be trusted, but that leaves the total alone.
test "a week of noise adds neither a reset nor a turn of the dial" {
  var rng = random.new(each(0..100))
  noise = List.filled_by(336, _ => rng.below(10_000))
  readings = List.filled_by(10, at => 5000 + at) + noise + List.filled_by(10, at => 6000 + at)
  marks = drawn(readings)
  expect marks.starts_with("T".repeat(10)) and marks.ends_with("T".repeat(10))

  var from = 0
  for to in 1..readings.size {
    if marks[to] != 'T' { continue }
    expect 0 <= readings[to] - readings[from] <= 100 * (to - from)
    from = to
  }
}

fn rising(from: Int, count: Size) -> List<Int> { List.filled_by(count, at => from + at) }

test "noise around a replacement isn't billed, though a value is within reach of one meter" {
  (before, noise, after) = (rising(5000, 10), List.filled_by(20, at => 3000 - at), rising(0, 10))
  expect drawn(before + [8500] + noise + after) == "TTTTTTTTTT.....................TTTTTTTTTT"
  expect drawn(before + noise + [6500] + after) == "TTTTTTTTTT.....................TTTTTTTTTT"
}

test "a lone reading beside a reset is kept through a gap or a spike" {
  (before, after) = (rising(5000, 5), rising(50, 5))
  expect drawn(before + [1, -1, -1, -1] + after) == "TTTTTT...TTTTT"
  expect drawn(before + [1, 3000, 2000] + after) == "TTTTTT..TTTTT"
}

test "a repeated reading beside a reset is kept through a burst of nonsense" {
  expect drawn(rising(5000, 5) + [1, 1, 3000, 2000, 1000] + rising(50, 5)) == "TTTTTTT...TTTTT"
}

test "a lone reading beside a reset isn't rejected to make time for a rollover" {
  noise = List.filled_by(20, at => 3000 - at)
  expect drawn(rising(9800, 10) + [5] + noise + rising(50, 10))
    == "TTTTTTTTTTT....................TTTTTTTTTT"
}

test "other meters' readings are rejected once the register comes back" {
  strays = rising(each(200, 9000), 10) + rising(each(100, 3000), 10)
  expect drawn(rising(5000, 10) + strays + rising(5030, 10))
    == "TTTTTTTTTT....................TTTTTTTTTT"
}

test "a register may roll over during a detour" {
  expect drawn(rising(9980, 10) + rising(each(5000, 9000), 20) + rising(10, 10))
    == "TTTTTTTTTT....................TTTTTTTTTT"
}

test "two replacements aren't a detour" {
  expect drawn(rising(9000, 10) + rising(0, 20) + rising(0, 10)) == "T".repeat(40)
}

test "a detour within a detour ends with it" {
  strays = rising(4000, 10) + rising(2000, 15)
  expect drawn(rising(5000, 10) + strays + rising(5030, 10))
    == "TTTTTTTTTT.........................TTTTTTTTTT"
}

test "a replacement isn't a return to the count that a rollover passed in a gap" {
  gap = List.filled(20, -1)
  expect drawn(rising(9900, 10) + gap + rising(500, 10) + rising(3, 10)).count("T") == 30
}

test "a reset and a gap aren't a detour unless the gap passes over the other count" {
  gap = List.filled(20, -1)
  stepped_back = rising(5000, 10) + gap + rising(5500, 10) + rising(5502, 10)
  overtaken = rising(5000, 5) + rising(4990, 20) + rising(5010, 5) + gap + rising(5500, 10)
  expect drawn(stepped_back).count("T") == 30
  expect drawn(overtaken).count("T") == 40
}

test "a detour lasts at most a week" {
  expect drawn(rising(5000, 10) + rising(0, 335) + rising(6000, 10)).count("T") == 20
  expect drawn(rising(5000, 10) + rising(0, 336) + rising(6000, 10)).count("T") == 356
}

const fitted = Recorded { first: true }
const removed = Recorded { final: true }

test "a recorded reading needs no others to agree, but those across a reset from it still do" {
  expect drawn([5000, 5010, 5020, each(0, 2000, 9999)], removed) == "TTTT"
  expect drawn([each(0, 2000, 9999), 5000, 5010, 5020], fitted) == "TTTT"
  expect drawn([100, 120, 7000], removed) == "..T"
  expect drawn([7000, 100, 120], fitted) == "T.."
  expect drawn([7000, 100], Recorded { first: true, final: true }) == "TT"
}

test "a recorded reading that the dial can't show vouches for nothing" {
  expect drawn([100, 110, 120, 7000, each(-1, 12_345)], removed) == "TTT.."
  expect drawn([each(-1, 12_345), 7000, 100, 110, 120], fitted) == "..TTT"
}

test "a final reading alone finds out a spike, a stuck register or a detour" {
  expect drawn([100, 110, 120, 190, 130], removed) == "TTT.T"
  expect drawn([100, 110, 110, 110, 110, 400], removed) == "TT...T"
  expect drawn(rising(5000, 3) + rising(7000, 20) + [5070], removed) == "TTT....................T"
}

test "a recorded reading is kept beyond any burst of nonsense" {
  noise = List.filled_by(100, at => 3000 - at)
  expect drawn(rising(5000, 5) + noise + [5100], removed) == "TTTTT{".".repeat(100)}T"
  expect drawn([5000][..] + noise + rising(5100, 5), fitted) == "T{".".repeat(100)}TTTTT"
}

test "three readings that agree with a record are kept beyond any burst of nonsense" {
  noise = List.filled_by(100, at => 3000 - at)
  dots = ".".repeat(100)
  expect drawn(List.filled(3, 5000) + noise + [5000], removed) == "TTT{dots}T"
  expect drawn([5000][..] + noise + rising(5100, 3), fitted) == "T{dots}TTT"
  expect drawn(rising(5000, 2) + noise + [5100], removed) == "..{dots}T"
}

test "a first reading of 0 can begin a detour, and doesn't vouch for a dead meter's zeros" {
  expect drawn([0][..] + rising(7000, 20) + rising(50, 3), fitted) == "T....................TTT"
  expect drawn([0, 0, 0, 0][..] + rising(each(300, 5000), 3), fitted) == "T...TTT"
}

test "a final reading confirms zeros, but not a filler of nines" {
  expect drawn([5000, 5010, 5020, 0, 0, 0], removed) == "TTTTTT"
  expect drawn([5000, 5010, 5020, 9999, 9999, 9999], removed) == "TTT..T"
}

type Usage = Int where 0 <= it <= 12

test "the search agrees with the shortcut for a row that only has gaps" (
  start: u8,
  steps: List<(Usage, Bool)>,
  recorded: Recorded,
) {
  register = Register(2, 12)
  var total = Int(start), readings = List<Int>()
  for (usage, has_arrived) in steps {
    total = (total + usage) % 100
    readings.push(if has_arrived { total } else { -1 })
  }

  expect is_clean(register, readings, unmarked(readings.size))
  expect search(register, readings, unmarked(readings.size), recorded) == steps.map(step => step.1)
}

test "the search gives a step the same time as its verdict does" (cells: List<(Usage, Bool)>) {
  register = Register(1, 2)
  readings = cells.map(cell => Int(cell.0))
  marks: List<u8> = cells.map(cell => if cell.1 { 1 } else { 0 })
  runs = find_runs(register, readings, marks)
  for at, to in runs {
    for from in runs[..at] {
      expect can_follow(register, from, to)
        == can_step(register, readings, marks, from.last, to.first)
    }
  }
}

fn score_of(runs: [Run], chosen: [Int]) -> Int {
  var score = chosen.sum(at => credit_for(runs[at]))
  for at in 1..chosen.size {
    (from, to) = (chosen[at - 1], chosen[at])
    score -= link_cost(four_digits, runs[from], runs[from + 1..to], runs[to])
  }

  score
}

test "the search does as well as trying every chain" (seed: u32) {
  var rng = random.new(seed)
  readings = List.filled_by(9, _ => (9700 + 50 * rng.below(12)) % 10_000)
  runs = find_runs(four_digits, readings, unmarked(9))
  indexes = List.filled_by(runs.size, at => at)
  scores = List.filled_by(1 << runs.size, mask => {
    score_of(runs, indexes.filter(at => ((mask >> at) & 1) == 1))
  })

  found = best_chain(four_digits, runs, Recorded {})
  expect scores.max() == score_of(runs, indexes.filter(at => found.has(runs[at])))
}
