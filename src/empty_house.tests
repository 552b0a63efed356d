// An empty or quiet house isn't billed for what interrupts its readings.

import random
import ./drawing { false_columns, paces }
import ./notation { house, kwh, parse, repaired, repaired_list }
import ./register { Meter, Register }

test "a burst of nonsense beside a standstill is rejected, and the days on each side are trusted" {
  repaired("20000*700 27000 27001 27002 55555 20000*785", kwh).expect_bill(0, parse("700..703"))
  repaired("19300..19999 20000*336 23000 23001 23002 55555 20000*449", kwh)
    .expect_bill(700, parse("1036..1039"))
  repaired("20000*700 55555 70000..70009 20000..20777", kwh).expect_bill(777, parse("700..710"))
  repaired("1379*700 9411 9423 1451 1701 2953 3664 5912 898 1379*781", Meter { ..kwh, digits: 4 })
    .expect_bill(0, parse("700..707"))
}

test "an empty house isn't billed for another meter's readings that come twice" {
  other = each(23_000, 70_000)
  twice = "20000*300 {other}..{other + 3} 20000*800 {other + 800}..{other + 803} 20000*381"
  repaired(twice, kwh).expect_bill(0, parse("300..303 1104..1107"))

  away = "19700..19999 20000*100 23000..23003 20000*600 23600..23603 20000*100 20001..20381"
  repaired(away, kwh).expect_bill(681, parse("400..403 1004..1007"))
}

test "a few readings that are 1 low don't get a holiday charged" {
  repaired("19300..19999 20000*400 19999*3 20000*386", kwh).expect_bill(700, parse("1100..1102"))
}

test "one reading at the end shows that an empty house's register wasn't catching up" {
  repaired("20000*1486 27000 27000 20000", kwh).expect_bill(0, parse("1486 1487"))
}

test "one reading at the end shows that an empty house didn't roll over to zeros" {
  repaired("8728*400 2948 -*11 0*5 8728").expect_bill(0, parse("400 412..416"))
}

test "an empty house is billed nothing for readings that gained more than their step back" {
  repaired("500*700 0..280+20 -*11 500*700").expect_bill(0, parse("700..714"))
  expect repaired("500*700 0..280+20 -*11 500 520 540").columns(:reset) == [700]
}

test "a leap that ends in nonsense is no replacement, even at a count that a new meter could show" {
  repaired("5*700 7000..7002 55555 5*785", kwh).expect_bill(0, parse("700..703"))
}

test "a possible leap and then what a new meter could show is a replacement, even at the old count" {
  row = repaired("5*700 7000..7003 5*785", kwh)
  expect row.usage.sum() == 6998 and row.columns(:reset) == [704]
}

test "zeros or nines aren't an empty house's count to come back to" {
  filler = each(0, 99_999)
  row = repaired("{filler}*700 70000..70009 {filler}*779", kwh)
  expect row.columns(:normal) == parse("700..709")
}

test "a filler that comes twice isn't an empty house, however few true readings are between" {
  row = repaired("20000..20099 77777*200 20300..20303 77777*200 20504..20603", kwh)
  row.expect_bill(603, parse("100..299 304..503"))
}

// What a channel sends for a while in place of its own meter's readings.
type Nonsense = noise | other_meter | nearby_meter | filler | zeros | silence
type Burst = List<Nonsense> where it.size <= 4
type Bursts = List<Burst> where 1 <= it.size <= 12

// Returns up to 12 hours of readings, which are all more than margin away from a count.
fn nonsense(
  register: Register,
  burst: Burst,
  count: Int,
  margin: Int,
  edit rng: random.Rng,
) -> List<Int> {
  room = register.dial_size - 2 * margin - 10
  var readings = List<Int>()
  for kind in burst {
    start = rng.below(if kind is :nearby_meter { 500 } else { room })
    for at in 0..=rng.below(6) {
      offset = match kind {
        :noise => rng.below(room)
        :other_meter | :nearby_meter => start + at
        else => start
      }

      readings.push(match kind {
        :zeros => 0
        :silence => -1
        else => (count + margin + 1 + offset) % register.dial_size
      })
    }
  }

  readings
}

test "an empty house is billed nothing, whatever it sends for a few hours, and however often" (
  bursts: Bursts,
  seed: u32,
) {
  var rng = random.new(seed)
  meter = each(kwh, house)

  // No new meter could show this count after 12 hours.
  count = 3000 + rng.below(6000)

  // One standstill lasts for days, and the others may be as short as one reading.
  longest = rng.below(bursts.size + 1)
  var readings = List<Int>()
  for at in 0..=bursts.size {
    readings.grow_by(if at == longest { 400 } else { 1 + rng.below(2.pow(rng.below(10))) }, count)
    if bursts.get(at) is some(burst) {
      readings += nonsense(meter.register(), burst, count, meter.max_usage, edit rng)
    }
  }

  truth = List.filled(readings.size, count)
  repaired_list(readings, meter).expect_bill(0, false_columns(readings, truth))
}

test "a house is billed what it used around bursts of nonsense, however little that is" (
  bursts: Bursts,
  seed: u32,
) {
  var rng = random.new(seed)
  var truth: List<Int> = [20_000], readings: List<Int> = [20_000]
  for at in 0..=bursts.size {
    sent = if at == 0 {
      List<Int>()
    } else {
      nonsense(kwh.register(), bursts[at - 1], truth[truth.size - 1], 1000, edit rng)
    }

    pace = paces[rng.below(paces.size)]
    for column in 0..sent.size + 48 + rng.below(400) {
      count = truth[truth.size - 1] + if rng.below(pace) == 0 { 1 } else { 0 }
      truth.push(count)
      readings.push(sent.get(column) else count)
    }
  }

  used = truth[truth.size - 1] - truth[0]
  repaired_list(readings, kwh).expect_bill(used, false_columns(readings, truth))
}
