// A register that repeats itself is stuck if it then catches up, stopped if it's then reset, and
// otherwise idle.

import random
import ./drawing { Outage, counting, large_dial }
import ./notation { chosen, parse, repaired, repaired_list }
import ./trust

test "repeats are stale only if the register then has to catch up" {
  expect chosen("100 110 110 110 110 400 410") == "TT...TT"
  expect chosen("100 110 110 110 110 200 -") == "TTTTTT."
  expect chosen("100 110 110 110 110 400") == "TTTTT."
}

test "a spike doesn't hide that a register was stuck" {
  row = repaired("5000 5010 5020 5030*20 9999 5030*3 5510 5520 5530")
  expect row.usage == parse("10 10 10 20*24 10 10 0")
  expect row.flags[3..27].all(flag => flag is :spread)
}

test "a repeat among nonsense shows that a register was still stuck" {
  row = repaired("4970 4980 4990 5000*10 3000..2986 5000 5520..5560+10")
  expect row.flags[3..29].all(flag => flag is :spread)
}

test "a register that catches up wasn't stopped, even if a reset follows" {
  row = repaired("4900 4950 4950 4950 4950 5150 5200 5250 10 60 110")
  expect row.bill() == "50 50s 50s 50s 50s 50 50 50p 50 50"
  expect row.verdicts[2..5] == [:rejected; 3] and not row.verdicts.has(:stopped)
}

test "a meter that stops and is then replaced has its outage projected" {
  row = repaired("4870 4910 4950 4950 4950 4950 4950 10 50 90")
  expect row.bill() == "40 40 40p 40p 40p 40p 40p 40 40"
  expect row.judged() == "normal*3 stopped*4 reset normal*2"
}

test "a meter that sticks as it rolls over has its outage projected" {
  row = repaired("9870 9910 9950 9950 9950 9950 110 150 190")
  expect row.bill() == "40 40 40p 40p 40p 40p 40 40"
  expect row.judged() == "normal*3 stopped*3 reset normal*2"
}

test "a gap or a spike doesn't hide that a meter stopped" {
  row = repaired("4870 4910 4950 4950 - 4950 7777 4950 10 50 90")
  expect row.bill() == "40 40 40p 40p 40p 40p 40p 40p 40 40"
  expect row.judged() == "normal*3 stopped - stopped rejected stopped reset normal*2"
}

test "a zero after a stopped meter is the new one's first reading if that could count on from it" {
  row = repaired("4870 4910 4950 4950 4950 0 - 80 120 160")
  expect row.bill() == "40 40 40p 40p 40p 40s 40s 40 40"
}

test "a standstill is measured if the register moves again before the reset" {
  row = repaired("4870 4870 4870 4930 4990 10 70 130")
  expect row.bill() == "0 0 60 60 40p 60 60"
  expect row.judged() == "normal*5 reset normal*2"
}

test "of the standstills on both sides of a reset, only the later is measured" {
  row = repaired("5000 5000 5000 5000 3 3 3 3")
  expect row.bill() == "0p 0p 0p 0p 0 0 0"
  expect row.judged() == "normal stopped*3 reset normal*3"
}

type Interruptions = List<Outage> where it.size <= 8

test "a stuck register's usage is spread over its whole standstill, whatever interrupts that" (
  interruptions: Interruptions,
  seed: u32,
) {
  var rng = random.new(seed)
  var readings = counting(1_000_000, 300, edit rng)
  used = readings[299] - readings[0]
  readings[10..290].fill(readings[10])
  for outage in interruptions {
    end = 289 - rng.below(1 + rng.below(250))
    for at in end - 1 - rng.below(12)..end { readings[at] = outage.reading(edit rng) }
  }

  row = repaired_list(readings, large_dial)
  expect row.usage.sum() == used
  expect row.flags[10..290].all(flag => flag is :spread)
}

test "a stopped meter is billed its usual usage until it's replaced, whatever interrupts it" (
  interruptions: Interruptions,
  seed: u32,
) {
  var rng = random.new(seed)
  (usual, stops, replaced) = (1 + rng.below(100), 10 + rng.below(100), 280)

  // The new meter's count is out of reach of 0, or zeros before it could be its first readings.
  var readings = List.filled_by(300, at => {
    if at < replaced { 1_000_000 + usual * min(at, stops) } else { 50_000 + usual * at }
  })

  for outage in interruptions {
    end = replaced - rng.below(150)
    for at in end - 1 - rng.below(12)..end { readings[at] = outage.reading(edit rng) }
  }

  row = repaired_list(readings, large_dial)
  expect row.usage == List.filled(299, usual) + [0]
  expect row.flags[stops..replaced].all(flag => flag is :projected)
  expect row.verdicts[stops] is :normal and row.verdicts[replaced] is :reset

  // Repeats that a burst of nonsense cuts off may be rejected with it, and then stay so.
  for at, is_chosen in trust.choose(large_dial.register(), readings, [0; 300]) {
    is_repeat = at > stops and readings[at] == readings[stops]
    expect (row.verdicts[at] is :stopped) == (is_repeat and is_chosen)
  }
}
