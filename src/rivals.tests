// Which count is the meter's, where two take turns.

import random
import ./drawing { false_columns, paces }
import ./notation { house, kwh, parse, repaired, repaired_list }
import ./row { assess }
import ./verdict { Verdict }

test "of two rising counts that take turns, the one with more readings is the meter's" {
  row = repaired("7000..7004 100..480+20 7005..7009 600..980+20 7010..7014")
  row.expect_bill(1080, parse("0..4 25..29 50..54"))
  expect row.flags[..5] == [:projected; 5] and row.flags[49..54] == [:projected; 5]

  repaired("100..480+20 7005..7009 600..980+20 7010..7014").expect_bill(980, parse("20..24 45..49"))
  repaired("7000..7004 100..480+20 7005 520..900+20 7006..7010")
    .expect_bill(1000, parse("0..4 25 46..50"))
}

test "the first of two counts keeps a tie, and loses by one reading" {
  repaired("7000..7009 100..380+20 7010..7019 600..880+20 7020..7029")
    .expect_bill(29, parse("10..24 35..49"))
  repaired("7000..7009 100..380+20 7010..7019 600..900+20 7020..7029")
    .expect_bill(1200, parse("0..9 25..34 51..60"))
}

test "a count that appears once between two spells of another is a detour, even with a spike in it" {
  between = each("100..480+20", "100..280+20 3333 320..480+20")
  repaired("7000..7004 {between} 7005..7009").expect_bill(9, parse("5..24"))
}

test "a count with a recorded reading isn't outvoted, and nor is a standstill" {
  readings = parse("7000..7004 100..480+20 7005..7009 600..980+20 7010..7014")
  recorded = each(Recorded { first: true }, Recorded { final: true })
  expect assess(house.register(), readings, [0; 55], recorded)
    == readings.map(reading => if reading >= 7000 { Verdict.normal } else { :rejected })

  repaired("7000*5 100..480+20 7000*5 600..980+20 7000*5").expect_bill(0, parse("5..24 30..49"))
}

test "a spike or a filler within an old meter's reach isn't its count coming back" {
  row = repaired("3000..5000+20 0..980+20 {each("5010 -*3", "6000*4")} 1080..1500+20")
  expect row.usage.sum() == 3520 and row.columns(:reset) == [101]
}

test "a new meter isn't a detour's count coming back, just because that could have reached it" {
  row = repaired("3300..3399 7000..7009 3410..3459 1..400")
  expect row.usage.sum() == 559 and row.columns(:rejected) == parse("100..109")
}

// Returns a month in which the readings from 23:00 to 01:00 each night are another register's.
fn with_nightly_fault(truth: [Int]) -> List<Int> {
  List.filled_by(truth.size, at => if (at + 2) % 48 < 5 { 70_000 + at / 8 } else { truth[at] })
}

test "a month that begins and ends in a nightly fault is billed from its own meter" {
  (truth, used) = each((parse("20000..21488"), 1488), (parse("20000*1489"), 0))
  readings = with_nightly_fault(truth)
  expect false_columns(readings, truth).size == 156
  repaired_list(readings, kwh).expect_bill(used, false_columns(readings, truth))
}

test "a house is billed from its own meter wherever its batch begins and ends in a fault that recurs" (
  seed: u32,
) {
  var rng = random.new(seed)
  (pace, other_pace) = (each(paces), 1 + rng.below(8))
  length = 2 + rng.below(20)
  period = 2 * length + 10 + rng.below(each(40, 250))
  (phase, other) = (rng.below(period), each(10_000, 70_000))
  truth = List.filled_by(3 * period + rng.below(700), at => 20_000 + at / pace)
  readings = List.filled_by(truth.size, at => {
    if (at + phase) % period < length { other + at / other_pace } else { truth[at] }
  })

  row = repaired_list(readings, kwh)
  expect row.columns(:rejected) == false_columns(readings, truth) and not row.verdicts.has(:reset)

  trusted = row.columns(:normal)
  (first, last) = (trusted[0], trusted[trusted.size - 1])
  expect row.usage[first..last].sum() == truth[last] - truth[first]
}
