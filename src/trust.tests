import random
import ./notation { chosen, unmarked }

const four_digits = Register(4, 100)

test "readings that the dial can't show are passed over" {
  expect chosen("100 - 100 10000 130") == "T.T.T"
  expect chosen("- -") == ".."
  expect chosen("") == ""
}

test "a spike or a dip is rejected wherever it is" {
  expect chosen("7000 110 120 130") == ".TTT"
  expect chosen("100 7000 120 130") == "T.TT"
  expect chosen("100 110 3 130") == "TT.T"
  expect chosen("100 110 120 115") == "TTT."
  expect chosen("100 7000 120 3000 140") == "T.T.T"
}

test "a spike that's possible on the way up is found out by what follows" {
  expect chosen("100 110 190 130 140") == "TT.TT"
}

test "a rollover is kept through a gap or a spike" {
  expect chosen("9990 - 10") == "T.T"
  expect chosen("9980 9990 5555 10") == "TT.T"
}

test "a reset needs three readings on each side" {
  expect chosen("5000 5010 5020 0 10 20") == "TTTTTT"
  expect chosen("5000 5010 5020 8000 8010 8020") == "TTTTTT"
  expect chosen("5000 5010 5020 0 10") == "TTT.."
  expect chosen("5010 5020 0 10 20") == "..TTT"
}

test "no reading is rejected to make time for a rollover" {
  expect chosen("9830 9840 9850 5 15 25 35") == "TTTTTTT"
  expect chosen("9800 9800 9800 9800 5 15 25") == "TTTTTTT"
}

test "a rise that's a little too steep costs a reading, and isn't a reset" {
  expect chosen("90 100 110 260 270 280") == "TTT.TT"
}

test "a value that's repeated for days is nonsense if the register comes back" {
  outage = "{each(0, 9999, 1234)}*500"
  expect chosen("5000 5010 5020 {outage} 6000 6010 6020") == "TTT{".".repeat(500)}TTT"
}

test "zeros at either end are a dead meter" {
  expect chosen("0 0 0 0 300 310 320 0 0 0 0") == "....TTT...."
}

test "it takes four agreeing readings to outweigh the zeros around them" {
  expect chosen("0 5000 0 5010 0 5020 0") == "T.T.T.T"
  expect chosen("0 5000 0 5010 0 5020 0 5030 0") == ".T.T.T.T."
}

test "zeros aren't a new meter if a rollover leaps from them" {
  expect chosen("9600..9604 0*10 200..204") == "TTTTT..........TTTTT"
}

test "repeats are stale only if the register then has to catch up" {
  expect chosen("100 110 110 110 110 400 410") == "TT...TT"
  expect chosen("100 110 110 110 110 200 -") == "TTTTTT."
  expect chosen("100 110 110 110 110 400") == "TTTTT."
}

// Noise that happens to lie on the register's path may be trusted, but that leaves the total alone.
test "a week of noise adds neither a reset nor a turn of the dial" {
  var rng = random.new(each(0..100))
  noise = List.filled_by(336, _ => rng.below(10_000))
  readings = List.filled_by(10, at => 5000 + at) + noise + List.filled_by(10, at => 6000 + at)
  picture = chosen(readings.map(reading => "{reading}").join(" "))
  expect picture.starts_with("T".repeat(10)) and picture.ends_with("T".repeat(10))

  var from = 0
  for to in 1..readings.size {
    if picture[to] != 'T' { continue }
    expect 0 <= readings[to] - readings[from] <= 100 * (to - from)
    from = to
  }
}

test "noise around a replacement isn't billed, though a value is within reach of one meter" {
  (before, noise, after) = ("5000..5009", "3000..2981", "0..9")
  expect chosen("{before} 8500 {noise} {after}") == "TTTTTTTTTT.....................TTTTTTTTTT"
  expect chosen("{before} {noise} 6500 {after}") == "TTTTTTTTTT.....................TTTTTTTTTT"
}

test "a lone reading beside a reset is kept through a gap or a spike" {
  (before, after) = ("5000..5004", "50..54")
  expect chosen("{before} 1 - - - {after}") == "TTTTTT...TTTTT"
  expect chosen("{before} 1 3000 2000 {after}") == "TTTTTT..TTTTT"
}

test "a repeated reading beside a reset is kept through a burst of nonsense" {
  expect chosen("5000..5004 1 1 3000 2000 1000 50..54") == "TTTTTTT...TTTTT"
}

test "a lone reading beside a reset isn't rejected to make time for a rollover" {
  noise = "3000..2981"
  expect chosen("9800..9809 5 {noise} 50..59") == "TTTTTTTTTTT....................TTTTTTTTTT"
}

const fitted = Recorded { first: true }
const removed = Recorded { final: true }

test "a recorded reading needs no others to agree, but those across a reset from it still do" {
  expect chosen("5000 5010 5020 {each(0, 2000, 9999)}", removed) == "TTTT"
  expect chosen("{each(0, 2000, 9999)} 5000 5010 5020", fitted) == "TTTT"
  expect chosen("100 120 7000", removed) == "..T"
  expect chosen("7000 100 120", fitted) == "T.."
  expect chosen("7000 100", Recorded { first: true, final: true }) == "TT"
}

test "a recorded reading that the dial can't show vouches for nothing" {
  expect chosen("100 110 120 7000 {each("-", "12345")}", removed) == "TTT.."
  expect chosen("{each("-", "12345")} 7000 100 110 120", fitted) == "..TTT"
}

test "a final reading alone finds out a spike, a stuck register or a detour" {
  expect chosen("100 110 120 190 130", removed) == "TTT.T"
  expect chosen("100 110 110 110 110 400", removed) == "TT...T"
  expect chosen("5000..5002 7000..7019 5070", removed) == "TTT....................T"
}

test "a recorded reading is kept beyond any burst of nonsense" {
  noise = "3000..2901"
  expect chosen("5000..5004 {noise} 5100", removed) == "TTTTT{".".repeat(100)}T"
  expect chosen("5000 {noise} 5100..5104", fitted) == "T{".".repeat(100)}TTTTT"
}

test "three readings that agree with a record are kept beyond any burst of nonsense" {
  noise = "3000..2901"
  dots = ".".repeat(100)
  expect chosen("5000*3 {noise} 5000", removed) == "TTT{dots}T"
  expect chosen("5000 {noise} 5100..5102", fitted) == "T{dots}TTT"
  expect chosen("5000..5001 {noise} 5100", removed) == "..{dots}T"
}

test "a first reading of 0 can begin a detour, and doesn't vouch for a dead meter's zeros" {
  expect chosen("0 7000..7019 50..52", fitted) == "T....................TTT"
  expect chosen("0 0 0 0 {each("300..302", "5000..5002")}", fitted) == "T...TTT"
}

test "a final reading confirms zeros, but not a filler of nines" {
  expect chosen("5000 5010 5020 0 0 0", removed) == "TTTTTT"
  expect chosen("5000 5010 5020 9999 9999 9999", removed) == "TTT..T"
}

type Usage = Int where 0 <= it <= 12

test "the search agrees with the shortcut for a row that only has gaps" (
  start: u8,
  steps: List<(Usage, Bool)>,
  recorded: Recorded,
) {
  register = Register(2, 12)
  var total = Int(start), readings = List<Int>()
  for (usage, has_arrived) in steps {
    total = (total + usage) % 100
    readings.push(if has_arrived { total } else { -1 })
  }

  expect is_clean(register, readings, unmarked(readings.size))
  expect search(register, readings, unmarked(readings.size), recorded) == steps.map(step => step.1)
}

test "the search gives a step the same time as its verdict does" (cells: List<(Usage, Bool)>) {
  register = Register(1, 2)
  readings = cells.map(cell => Int(cell.0))
  marks: List<u8> = cells.map(cell => if cell.1 { 1 } else { 0 })
  runs = find_runs(register, readings, marks)
  for at, to in runs {
    for from in runs[..at] {
      expect can_follow(register, from, to)
        == can_step(register, readings, marks, from.last, to.first)
    }
  }
}

fn score_of(runs: [Run], chosen: [Int]) -> Int {
  var score = chosen.sum(at => credit_for(runs[at]))
  for at in 1..chosen.size {
    (from, to) = (chosen[at - 1], chosen[at])
    score -= link_cost(four_digits, runs[from], runs[from + 1..to], runs[to])
  }

  score
}

test "the search does as well as trying every chain" (seed: u32) {
  var rng = random.new(seed)
  readings = List.filled_by(9, _ => (9700 + 50 * rng.below(12)) % 10_000)
  runs = find_runs(four_digits, readings, unmarked(9))
  indexes = List.filled_by(runs.size, at => at)
  scores = List.filled_by(1 << runs.size, mask => {
    score_of(runs, indexes.filter(at => ((mask >> at) & 1) == 1))
  })

  found = best_chain(four_digits, runs, Recorded {})
  expect scores.max() == score_of(runs, indexes.filter(at => found.has(runs[at])))
}
