// Zeros, nines and other values that a meter sends in place of its count.

import random
import ./drawing { Outage, counting, large_dial }
import ./notation { chosen, parse, repaired, repaired_list }

test "a value that's repeated for days is nonsense if the register comes back" {
  outage = "{each(0, 9999, 1234)}*500"
  expect chosen("5000 5010 5020 {outage} 6000 6010 6020") == "TTT{".".repeat(500)}TTT"
}

test "zeros at either end are a dead meter" {
  expect chosen("0 0 0 0 300 310 320 0 0 0 0") == "....TTT...."
}

test "it takes four agreeing readings to outweigh the zeros around them" {
  expect chosen("0 5000 0 5010 0 5020 0") == "T.T.T.T"
  expect chosen("0 5000 0 5010 0 5020 0 5030 0") == ".T.T.T.T."
}

test "zeros aren't a new meter if a rollover leaps from them" {
  expect chosen("9600..9604 0*10 200..204") == "TTTTT..........TTTTT"
}

test "a meter that sends zeros between its hourly readings is billed for those readings" {
  row = repaired_list(List.filled_by(49, at => if at % 2 == 0 { 0 } else { 5000 + 10 * at }))
  expect row.usage == parse("10*48 0")
}

test "a spike among a dead meter's zeros doesn't get its whole count billed" {
  row = repaired("0*60 7777 0*60 5000 5010 5020")
  expect row.usage == parse("10*123 0")
}

// Columns in which a meter sends zeros, apart from one in each period.
data DeadSpell { from: u8, length: u8, period: Period, is_noisy: Bool }
type Period = Int where 2 <= it <= 48

test "a dead meter's zeros are never trusted, whatever comes between them" (
  spell: DeadSpell,
  seed: u32,
) {
  var rng = random.new(seed)
  truth = counting(1000 + rng.below(50_000), 600, edit rng)
  from = if spell.from < 10 { 0 } else { Int(spell.from) }
  end = if spell.length < 10 { 600 } else { min(from + 2 * Int(spell.length), 590) }
  if spell.is_noisy and end - from == 600 { return }  // No reading would be left.

  var readings = copy truth
  for at in from..end {
    if (at - from + 1) % spell.period != 0 {
      readings[at] = 0
    } else if spell.is_noisy {
      readings[at] = Outage.noise.reading(edit rng)
    }
  }

  row = repaired_list(readings, large_dial)
  for at, verdict in row.verdicts {
    expect verdict == if readings[at] == truth[at] { :normal } else { :rejected }
  }
}

test "a filler of all nines at the end of a row isn't a new meter" {
  row = repaired("100 110 120 130 9999 9999 9999 9999")
  expect row.bill() == "10 10 10 10p 10p 10p 10p"
  expect row.judged() == "normal*4 rejected*4"
}

test "a filler of all nines doesn't outweigh sparse true readings" {
  row = repaired("1000 9999*3 1200 9999*3 1400 9999*3 1600")
  expect row.bill() == List.filled(12, "50s").join(" ")
  expect row.judged() == "normal rejected*3 normal rejected*3 normal rejected*3 normal"
}

test "a true reading of all nines is trusted only in a row with no impossible step" {
  clean = repaired("9959 9979 9999 9999 19")
  expect clean.bill() == "20 20 0 20"
  expect clean.judged() == "normal*4 rollover"

  faulty = repaired("9959 9979 9999 19 39 7777 79 99")
  expect faulty.bill() == "20 20s 20s 20 20s 20s 20"
  expect faulty.judged() == "normal*2 rejected rollover normal rejected normal*2"
}

test "nines can make time for a rollover, as a gap of that length does" {
  row = repaired("5000 5010 5020 {each("9999", "-")}*60 10 20 30")
  expect row.verdicts[63] is :rollover and row.usage.sum() == 5030
}
