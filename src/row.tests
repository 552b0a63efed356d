import random
import ./drawing { Outage, counting, large_dial }
import ./notation { parse, repaired, repaired_list, slot_at }

test "clean readings become their differences, across a rollover" {
  row = repaired("9970 9990 15 15")
  expect row.bill() == "20 25 0"
  expect row.judged() == "normal*2 rollover normal"
}

test "nonsense is bridged like a missed reading" {
  row = repaired("100 110 7777 - 170 180")
  expect row.bill() == "10 20s 20s 20s 10"
  expect row.judged() == "normal*2 rejected - normal*2"
}

test "a reset is charged the usual amount, and not its jump" {
  row = repaired("5000 5010 5020 3 33 63")
  expect row.bill() == "10 10 20p 30 30"
  expect row.judged() == "normal*3 reset normal*2"
}

test "the ends are projected, even from a gap alone" {
  row = repaired("- 100 - 140 -")
  expect row.usage == [20, 20, 20, 20, 0]
  expect row.flags == [:projected, :spread, :spread, :projected, :closing]
}

test "with fewer than two readings, nothing is known" {
  row = repaired(each("- - -", "- 500 -"))
  expect row.usage == [0, 0, 0] and row.flags == [:unknown, :unknown, :closing]
  expect repaired("500").flags == [:closing]
  expect repaired("").flags == []
}

test "a lost Friday to Sunday is rebuilt exactly from a household that keeps its habits" {
  habits = List.filled_by(3 * 7 * 48, column => {
    slot = slot_at(column)
    (slot.half_hour * (Int(slot.day) + 1) * 7) % 40
  })

  var readings: List<Int> = [1234]
  for at, amount in habits { readings.push((readings[at] + amount) % 10_000) }
  readings[11 * 48 + 1..14 * 48].fill(-1)

  row = repaired_list(readings)
  expect row.usage == habits + [0]
  expect row.flags.count(flag => flag is :spread) == 3 * 48
}

test "a spike doesn't hide that a register was stuck" {
  row = repaired("5000 5010 5020 5030*20 9999 5030*3 5510 5520 5530")
  expect row.usage == parse("10 10 10 20*24 10 10 0")
  expect row.flags[3..27].all(flag => flag is :spread)
}

test "a repeat among nonsense shows that a register was still stuck" {
  row = repaired("4970 4980 4990 5000*10 3000..2986 5000 5520..5560+10")
  expect row.flags[3..29].all(flag => flag is :spread)
}

test "a meter that sends zeros between its hourly readings is billed for those readings" {
  row = repaired_list(List.filled_by(49, at => if at % 2 == 0 { 0 } else { 5000 + 10 * at }))
  expect row.usage == parse("10*48 0")
}

test "a spike among a dead meter's zeros doesn't get its whole count billed" {
  row = repaired("0*60 7777 0*60 5000 5010 5020")
  expect row.usage == parse("10*123 0")
}

test "a meter that stops and is then replaced has its outage projected" {
  row = repaired("4870 4910 4950 4950 4950 4950 4950 10 50 90")
  expect row.bill() == "40 40 40p 40p 40p 40p 40p 40 40"
  expect row.judged() == "normal*3 stopped*4 reset normal*2"
}

test "a meter that sticks as it rolls over has its outage projected" {
  row = repaired("9870 9910 9950 9950 9950 9950 110 150 190")
  expect row.bill() == "40 40 40p 40p 40p 40p 40 40"
  expect row.judged() == "normal*3 stopped*3 reset normal*2"
}

test "a gap or a spike doesn't hide that a meter stopped" {
  row = repaired("4870 4910 4950 4950 - 4950 7777 4950 10 50 90")
  expect row.bill() == "40 40 40p 40p 40p 40p 40p 40p 40 40"
  expect row.judged() == "normal*3 stopped - stopped rejected stopped reset normal*2"
}

test "a standstill is measured if the register moves again before the reset" {
  row = repaired("4870 4870 4870 4930 4990 10 70 130")
  expect row.bill() == "0 0 60 60 40p 60 60"
  expect row.judged() == "normal*5 reset normal*2"
}

test "of the standstills on both sides of a reset, only the later is measured" {
  row = repaired("5000 5000 5000 5000 3 3 3 3")
  expect row.bill() == "0p 0p 0p 0p 0 0 0"
  expect row.judged() == "normal stopped*3 reset normal*3"
}

test "a zero after a stopped meter is the new one's first reading if that could count on from it" {
  row = repaired("4870 4910 4950 4950 4950 0 - 80 120 160")
  expect row.bill() == "40 40 40p 40p 40p 40s 40s 40 40"
}

test "a register that catches up wasn't stopped, even if a reset follows" {
  row = repaired("4900 4950 4950 4950 4950 5150 5200 5250 10 60 110")
  expect row.bill() == "50 50s 50s 50s 50s 50 50 50p 50 50"
  expect row.verdicts[2..5] == [:rejected; 3] and not row.verdicts.has(:stopped)
}

test "a filler of all nines at the end of a row isn't a new meter" {
  row = repaired("100 110 120 130 9999 9999 9999 9999")
  expect row.bill() == "10 10 10 10p 10p 10p 10p"
  expect row.judged() == "normal*4 rejected*4"
}

test "a filler of all nines doesn't outweigh sparse true readings" {
  row = repaired("1000 9999*3 1200 9999*3 1400 9999*3 1600")
  expect row.bill() == List.filled(12, "50s").join(" ")
  expect row.judged() == "normal rejected*3 normal rejected*3 normal rejected*3 normal"
}

test "a true reading of all nines is trusted only in a row with no impossible step" {
  clean = repaired("9959 9979 9999 9999 19")
  expect clean.bill() == "20 20 0 20"
  expect clean.judged() == "normal*4 rollover"

  faulty = repaired("9959 9979 9999 19 39 7777 79 99")
  expect faulty.bill() == "20 20s 20s 20 20s 20s 20"
  expect faulty.judged() == "normal*2 rejected rollover normal rejected normal*2"
}

test "nines can make time for a rollover, as a gap of that length does" {
  row = repaired("5000 5010 5020 {each("9999", "-")}*60 10 20 30")
  expect row.verdicts[63] is :rollover and row.usage.sum() == 5030
}

type Interruptions = List<Outage> where it.size <= 8

test "a stuck register's usage is spread over its whole standstill, whatever interrupts that" (
  interruptions: Interruptions,
  seed: u32,
) {
  var rng = random.new(seed)
  var readings = counting(1_000_000, 300, edit rng)
  used = readings[299] - readings[0]
  readings[10..290].fill(readings[10])
  for outage in interruptions {
    end = 289 - rng.below(1 + rng.below(250))
    for at in end - 1 - rng.below(12)..end { readings[at] = outage.reading(edit rng) }
  }

  row = repaired_list(readings, large_dial)
  expect row.usage.sum() == used
  expect row.flags[10..290].all(flag => flag is :spread)
}

test "a stopped meter is billed its usual usage until it's replaced, whatever interrupts it" (
  interruptions: Interruptions,
  seed: u32,
) {
  var rng = random.new(seed)
  (usual, stops, replaced) = (1 + rng.below(100), 10 + rng.below(100), 280)

  // The new meter's count is out of reach of 0, or zeros before it could be its first readings.
  var readings = List.filled_by(300, at => {
    if at < replaced { 1_000_000 + usual * min(at, stops) } else { 50_000 + usual * at }
  })

  for outage in interruptions {
    end = replaced - rng.below(150)
    for at in end - 1 - rng.below(12)..end { readings[at] = outage.reading(edit rng) }
  }

  row = repaired_list(readings, large_dial)
  expect row.usage == List.filled(299, usual) + [0]
  expect row.flags[stops..replaced].all(flag => flag is :projected)
  expect row.verdicts[stops] is :normal and row.verdicts[replaced] is :reset

  // Repeats that a burst of nonsense cuts off may be rejected with it, and then stay so.
  for at, is_chosen in trust.choose(large_dial.register(), readings, [0; 300]) {
    is_repeat = at > stops and readings[at] == readings[stops]
    expect (row.verdicts[at] is :stopped) == (is_repeat and is_chosen)
  }
}

// Columns in which a meter sends zeros, apart from one in each period.
data DeadSpell { from: u8, length: u8, period: Period, is_noisy: Bool }
type Period = Int where 2 <= it <= 48

test "a dead meter's zeros are never trusted, whatever comes between them" (
  spell: DeadSpell,
  seed: u32,
) {
  var rng = random.new(seed)
  truth = counting(1000 + rng.below(50_000), 600, edit rng)
  from = if spell.from < 10 { 0 } else { Int(spell.from) }
  end = if spell.length < 10 { 600 } else { min(from + 2 * Int(spell.length), 590) }
  if spell.is_noisy and end - from == 600 { return }  // No reading would be left.

  var readings = copy truth
  for at in from..end {
    if (at - from + 1) % spell.period != 0 {
      readings[at] = 0
    } else if spell.is_noisy {
      readings[at] = Outage.noise.reading(edit rng)
    }
  }

  row = repaired_list(readings, large_dial)
  for at, verdict in row.verdicts {
    expect verdict == if readings[at] == truth[at] { :normal } else { :rejected }
  }
}

test "a meter that comes back from a power cut reset is charged nothing for the cut" {
  line = "5000 5020 5040 -*143 0 20 40"
  row = repaired(line, cut: "2..145")
  expect row.bill() == "20 20 {"0p ".repeat(144)}20 20" and row.columns(:reset) == [146]

  unmarked = repaired(line)
  expect unmarked.usage.sum() == 5040 and unmarked.columns(:rollover) == [146]
}

test "a reading that's a little low after a power cut isn't a turn of the dial" {
  row = repaired("5000 5020 5040 -*143 5039 5059 5079", cut: "2..145")
  expect row.usage.sum() == 79 and row.usage[2..146].sum() == 0
  expect row.columns(:rejected).size == 1 and not row.verdicts.has(:rollover)
}

test "a drop has only its unmarked half hours, or one if all are marked" {
  line = "9560 9580 9600 - - - - 0 20 40"
  enough = repaired(line, cut: "2")
  expect enough.bill() == "20 20 0s 100s 100s 100s 100s 20 20" and enough.columns(:rollover) == [7]

  too_few = repaired(line, cut: "2 3")
  expect too_few.bill() == "20 20 0p 0p 20p 20p 20p 20 20" and too_few.columns(:reset) == [7]

  all_marked = repaired("9940 9960 9980 - 20 40 60", cut: "2 3")
  expect all_marked.bill() == "20 20 20s 20s 20 20" and all_marked.columns(:rollover) == [4]
}

test "a rise has all of its half hours, marked or not" {
  expect repaired("100 - 250", cut: "0").bill() == "50s 100s"
  expect repaired("100 - 250", cut: "0 1").bill() == "75s 75s"
}

test "a drop that a power cut leaves no time for gets a row's nines rejected" {
  row = repaired("9979 9999 19..59+20 -*143 0 20 40", cut: "4..147")
  expect row.verdicts[1] is :rejected
}
