// Spikes and noise are rejected, and bridged like missed readings.

import random
import ./notation { chosen, repaired }

test "readings that the dial can't show are passed over" {
  expect chosen("100 - 100 10000 130") == "T.T.T"
  expect chosen("- -") == ".."
  expect chosen("") == ""
}

test "a spike or a dip is rejected wherever it is" {
  expect chosen("7000 110 120 130") == ".TTT"
  expect chosen("100 7000 120 130") == "T.TT"
  expect chosen("100 110 3 130") == "TT.T"
  expect chosen("100 110 120 115") == "TTT."
  expect chosen("100 7000 120 3000 140") == "T.T.T"
}

test "a spike that's possible on the way up is found out by what follows" {
  expect chosen("100 110 190 130 140") == "TT.TT"
}

test "nonsense is bridged like a missed reading" {
  row = repaired("100 110 7777 - 170 180")
  expect row.bill() == "10 20s 20s 20s 10"
  expect row.judged() == "normal*2 rejected - normal*2"
}

// Noise that happens to lie on the register's path may be trusted, but that leaves the total alone.
test "a week of noise adds neither a reset nor a turn of the dial" {
  var rng = random.new(each(0..100))
  noise = List.filled_by(336, _ => rng.below(10_000))
  readings = List.filled_by(10, at => 5000 + at) + noise + List.filled_by(10, at => 6000 + at)
  picture = chosen(readings.map(reading => "{reading}").join(" "))
  expect picture.starts_with("T".repeat(10)) and picture.ends_with("T".repeat(10))

  var from = 0
  for to in 1..readings.size {
    if picture[to] != 'T' { continue }
    expect 0 <= readings[to] - readings[from] <= 100 * (to - from)
    from = to
  }
}

test "noise around a replacement isn't billed, though a value is within reach of one meter" {
  (before, noise, after) = ("5000..5009", "3000..2981", "0..9")
  expect chosen("{before} 8500 {noise} {after}") == "TTTTTTTTTT.....................TTTTTTTTTT"
  expect chosen("{before} {noise} 6500 {after}") == "TTTTTTTTTT.....................TTTTTTTTTT"
}

test "a lone reading beside a reset is kept through a gap or a spike" {
  (before, after) = ("5000..5004", "50..54")
  expect chosen("{before} 1 - - - {after}") == "TTTTTT...TTTTT"
  expect chosen("{before} 1 3000 2000 {after}") == "TTTTTT..TTTTT"
}

test "a repeated reading beside a reset is kept through a burst of nonsense" {
  expect chosen("5000..5004 1 1 3000 2000 1000 50..54") == "TTTTTTT...TTTTT"
}
