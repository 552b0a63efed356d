// A register that jumps away and resumes its count, and the rule on gains.

import random
import ./drawing { Outage, counting, large_dial }
import ./notation { chosen, parse, repaired, repaired_list }

test "other meters' readings are rejected once the register comes back" {
  strays = "{each("200..209", "9000..9009")} {each("100..109", "3000..3009")}"
  expect chosen("5000..5009 {strays} 5030..5039") == "TTTTTTTTTT....................TTTTTTTTTT"
}

test "a register may roll over during a detour" {
  expect chosen("9980..9989 {each("5000..5019", "9000..9019")} 10..19")
    == "TTTTTTTTTT....................TTTTTTTTTT"
}

test "a detour within a detour ends with it" {
  strays = "4000..4009 2000..2014"
  expect chosen("5000..5009 {strays} 5030..5039") == "TTTTTTTTTT.........................TTTTTTTTTT"
}

test "a detour lasts at most a week" {
  expect chosen("5000..5009 0..334 6000..6009").count("T") == 20
  expect chosen("5000..5009 0..335 6000..6009").count("T") == 356
}

test "two replacements aren't a detour" { expect chosen("9000..9009 0..19 0..9") == "T".repeat(40) }

test "another meter's count isn't billed because a gap makes time for the jump" {
  between = each("-*50 9000..9090+10", "1000..1090+10 -*50")
  expect repaired("5000..5090+10 {between} 5700..5790+10").usage == parse("10*79 0")
}

test "a reset and a gap aren't a detour unless the gap passes over the other count" {
  stepped_back = "5000..5009 -*20 5500..5509 5502..5511"
  overtaken = "5000..5004 4990..5009 5010..5014 -*20 5500..5509"
  expect chosen(stepped_back).count("T") == 30
  expect chosen(overtaken).count("T") == 40
}

test "a replacement isn't a return to the count that a rollover passed in a gap" {
  expect chosen("9900..9909 -*20 500..509 3..12").count("T") == 30
}

test "readings are no detour if they gained more than a possible step back" {
  more = repaired("460 480 500 0..280+20 -*11 520 540 560")
  expect more.usage.sum() == 620 and more.columns(:reset) == [3]

  as_much = repaired("460 480 500 0..260+20 -*12 520 540 560")
  expect as_much.usage.sum() == 100 and as_much.columns(:rejected) == parse("3..16")
}

test "a reset among a detour's readings gains nothing" {
  row = repaired("4900..4990+10 1000..1090+10 4000..4090+10 -*20 5400..5490+10")
  expect row.usage.sum() == 590 and row.columns(:rejected) == parse("10..29")
}

test "a turn of the dial isn't a detour because it passes the old count in a gap or a standstill" {
  row = repaired("9000..9840+40 9840*4 40..9800+40 {each("-*2", "9800*2")} 9920 9960")
  expect row.usage == parse("40*274 0")
  expect row.columns(:stopped) == parse("22..25") and row.columns(:reset) == [26]
  expect not row.verdicts[..271].has(:rejected) and row.verdicts[273..] == [:normal; 2]

  expect repaired("9000..9840+40 0*4 40..9800+40 -*2 9920 9960").usage.sum() == 10_840
}

// What a channel sends before it changes from one meter to the other.
type Changeover = at_once | after(Outage) | after_sticking

fn Changeover.damage(self, edit readings: [Int], edit rng: random.Rng) {
  for at in 1..readings.size {
    match self {
      :at_once => {}
      :after(outage) => readings[at] = outage.reading(edit rng)
      :after_sticking => readings[at] = readings[0]
    }
  }
}

test "a register that resumes its count is billed what it used, however the detour began and ended" (
  away: Changeover,
  back: Changeover,
  seed: u32,
) {
  var rng = random.new(seed)
  truth = counting(1_000_000, 300, edit rng)
  leaves = 20 + rng.below(120)
  returns = leaves + 1 + rng.below(120)

  // The other meter's counts are all above this one's, or all below.
  margin = 200 + rng.below(3000)
  start = each(truth[returns] + margin, truth[10] - margin - 60 * (returns - leaves))

  var readings = truth[..leaves] + counting(start, returns - leaves, edit rng) + truth[returns..]
  away.damage(edit readings[10..leaves], edit rng)
  back.damage(edit readings[leaves + rng.below(returns - leaves)..returns], edit rng)

  row = repaired_list(readings, large_dial)
  expect row.usage.sum() == truth[299] - truth[0] and not row.verdicts.has(:reset)
}

type Restart = sticks_at_rollover | is_replaced
type Lapse = goes_silent | sticks | sends_filler

test "a meter is billed for all that it counts after a reset, whatever hides it passing its old count" (
  restart: Restart,
  lapse: Lapse,
  seed: u32,
) {
  var rng = random.new(seed)
  usual = 30 + rng.below(40)
  old_count = if restart is :is_replaced { 3000 + rng.below(2000) } else { 9800 + rng.below(90) }
  var readings = List.filled_by(40, at => old_count - usual * (39 - at))
  if restart is :sticks_at_rollover { readings += List.filled(4 + rng.below(20), old_count) }
  reset_at = readings.size
  readings += List.filled_by(400, at => (20 + usual * at) % 10_000)

  passes = reset_at + (old_count - 20) / usual
  (from, end) = (passes - rng.below(12), passes + 4 + rng.below(12))
  sent = match lapse {
    :goes_silent => -1
    :sticks => readings[from - 1]
    :sends_filler => 7777
  }

  readings[from..end].fill(sent)
  row = repaired_list(readings)
  expect row.usage.sum() == usual * (readings.size - 1)

  sticks_at_next_rollover = lapse is :sticks and readings[end] < sent
  expect row.columns(:reset)
    == if sticks_at_next_rollover { [reset_at, end][..] } else { [reset_at][..] }
}
