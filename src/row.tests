import random
import ./notation { house, kwh, parse, repaired, repaired_list, slot_at }
import ./register { Meter }

test "clean readings become their differences, across a rollover" {
  row = repaired("9970 9990 15 15")
  expect row.bill() == "20 25 0"
  expect row.judged() == "normal*2 rollover normal"
}

test "nonsense is bridged like a missed reading" {
  row = repaired("100 110 7777 - 170 180")
  expect row.bill() == "10 20s 20s 20s 10"
  expect row.judged() == "normal*2 rejected - normal*2"
}

test "a reset is charged the usual amount, and not its jump" {
  row = repaired("5000 5010 5020 3 33 63")
  expect row.bill() == "10 10 20p 30 30"
  expect row.judged() == "normal*3 reset normal*2"
}

test "the ends are projected, even from a gap alone" {
  row = repaired("- 100 - 140 -")
  expect row.usage == [20, 20, 20, 20, 0]
  expect row.flags == [:projected, :spread, :spread, :projected, :closing]
}

test "with fewer than two readings, nothing is known" {
  row = repaired(each("- - -", "- 500 -"))
  expect row.usage == [0, 0, 0] and row.flags == [:unknown, :unknown, :closing]
  expect repaired("500").flags == [:closing]
  expect repaired("").flags == []
}

test "a lost Friday to Sunday is rebuilt exactly from a household that keeps its habits" {
  habits = List.filled_by(3 * 7 * 48, column => {
    slot = slot_at(column)
    (slot.half_hour * (Int(slot.day) + 1) * 7) % 40
  })

  var readings: List<Int> = [1234]
  for at, amount in habits { readings.push((readings[at] + amount) % 10_000) }
  readings[11 * 48 + 1..14 * 48].fill(-1)

  row = repaired_list(readings)
  expect row.usage == habits + [0]
  expect row.flags.count(flag => flag is :spread) == 3 * 48
}

test "a spike doesn't hide that a register was stuck" {
  row = repaired("5000 5010 5020 5030*20 9999 5030*3 5510 5520 5530")
  expect row.usage == parse("10 10 10 20*24 10 10 0")
  expect row.flags[3..27].all(flag => flag is :spread)
}

test "a repeat among nonsense shows that a register was still stuck" {
  row = repaired("4970 4980 4990 5000*10 3000..2986 5000 5520..5560+10")
  expect row.flags[3..29].all(flag => flag is :spread)
}

test "a meter that sends zeros between its hourly readings is billed for those readings" {
  row = repaired_list(List.filled_by(49, at => if at % 2 == 0 { 0 } else { 5000 + 10 * at }))
  expect row.usage == parse("10*48 0")
}

test "a spike among a dead meter's zeros doesn't get its whole count billed" {
  row = repaired("0*60 7777 0*60 5000 5010 5020")
  expect row.usage == parse("10*123 0")
}

test "another meter's count isn't billed because a gap makes time for the jump" {
  between = each("-*50 9000..9090+10", "1000..1090+10 -*50")
  expect repaired("5000..5090+10 {between} 5700..5790+10").usage == parse("10*79 0")
}

test "a meter that stops and is then replaced has its outage projected" {
  row = repaired("4870 4910 4950 4950 4950 4950 4950 10 50 90")
  expect row.bill() == "40 40 40p 40p 40p 40p 40p 40 40"
  expect row.judged() == "normal*3 stopped*4 reset normal*2"
}

test "a meter that sticks as it rolls over has its outage projected" {
  row = repaired("9870 9910 9950 9950 9950 9950 110 150 190")
  expect row.bill() == "40 40 40p 40p 40p 40p 40 40"
  expect row.judged() == "normal*3 stopped*3 reset normal*2"
}

test "a gap or a spike doesn't hide that a meter stopped" {
  row = repaired("4870 4910 4950 4950 - 4950 7777 4950 10 50 90")
  expect row.bill() == "40 40 40p 40p 40p 40p 40p 40p 40 40"
  expect row.judged() == "normal*3 stopped - stopped rejected stopped reset normal*2"
}

test "a standstill is measured if the register moves again before the reset" {
  row = repaired("4870 4870 4870 4930 4990 10 70 130")
  expect row.bill() == "0 0 60 60 40p 60 60"
  expect row.judged() == "normal*5 reset normal*2"
}

test "of the standstills on both sides of a reset, only the later is measured" {
  row = repaired("5000 5000 5000 5000 3 3 3 3")
  expect row.bill() == "0p 0p 0p 0p 0 0 0"
  expect row.judged() == "normal stopped*3 reset normal*3"
}

test "a zero after a stopped meter is the new one's first reading if that could count on from it" {
  row = repaired("4870 4910 4950 4950 4950 0 - 80 120 160")
  expect row.bill() == "40 40 40p 40p 40p 40s 40s 40 40"
}

test "a register that catches up wasn't stopped, even if a reset follows" {
  row = repaired("4900 4950 4950 4950 4950 5150 5200 5250 10 60 110")
  expect row.bill() == "50 50s 50s 50s 50s 50 50 50p 50 50"
  expect row.verdicts[2..5] == [:rejected; 3] and not row.verdicts.has(:stopped)
}

test "a filler of all nines at the end of a row isn't a new meter" {
  row = repaired("100 110 120 130 9999 9999 9999 9999")
  expect row.bill() == "10 10 10 10p 10p 10p 10p"
  expect row.judged() == "normal*4 rejected*4"
}

test "a filler of all nines doesn't outweigh sparse true readings" {
  row = repaired("1000 9999*3 1200 9999*3 1400 9999*3 1600")
  expect row.bill() == List.filled(12, "50s").join(" ")
  expect row.judged() == "normal rejected*3 normal rejected*3 normal rejected*3 normal"
}

test "a true reading of all nines is trusted only in a row with no impossible step" {
  clean = repaired("9959 9979 9999 9999 19")
  expect clean.bill() == "20 20 0 20"
  expect clean.judged() == "normal*4 rollover"

  faulty = repaired("9959 9979 9999 19 39 7777 79 99")
  expect faulty.bill() == "20 20s 20s 20 20s 20s 20"
  expect faulty.judged() == "normal*2 rejected rollover normal rejected normal*2"
}

test "nines can make time for a rollover, as a gap of that length does" {
  row = repaired("5000 5010 5020 {each("9999", "-")}*60 10 20 30")
  expect row.verdicts[63] is :rollover and row.usage.sum() == 5030
}

// The tests below damage the readings of a meter whose usage is known. Its dial is too large to go
// around in a gap, or for noise to pass for its count.
const large_dial = Meter { digits: 15, max_usage: 100 }

// Returns the readings of a meter that runs at about half of its maximum load.
fn counting(from: Int, count: Int, edit rng: random.Rng) -> List<Int> {
  var readings: List<Int> = [from]
  for at in 1..count { readings.push(readings[at - 1] + 40 + rng.below(21)) }
  readings
}

type Outage = silence | zeros | noise

fn Outage.reading(self, edit rng: random.Rng) -> Int {
  match self {
    :silence => -1
    :zeros => 0
    :noise => rng.below(10.pow(large_dial.digits))
  }
}

type Interruptions = List<Outage> where it.size <= 8

test "a stuck register's usage is spread over its whole standstill, whatever interrupts that" (
  interruptions: Interruptions,
  seed: u32,
) {
  var rng = random.new(seed)
  var readings = counting(1_000_000, 300, edit rng)
  used = readings[299] - readings[0]
  readings[10..290].fill(readings[10])
  for outage in interruptions {
    end = 289 - rng.below(1 + rng.below(250))
    for at in end - 1 - rng.below(12)..end { readings[at] = outage.reading(edit rng) }
  }

  row = repaired_list(readings, large_dial)
  expect row.usage.sum() == used
  expect row.flags[10..290].all(flag => flag is :spread)
}

test "a stopped meter is billed its usual usage until it's replaced, whatever interrupts it" (
  interruptions: Interruptions,
  seed: u32,
) {
  var rng = random.new(seed)
  (usual, stops, replaced) = (1 + rng.below(100), 10 + rng.below(100), 280)

  // The new meter's count is out of reach of 0, or zeros before it could be its first readings.
  var readings = List.filled_by(300, at => {
    if at < replaced { 1_000_000 + usual * min(at, stops) } else { 50_000 + usual * at }
  })

  for outage in interruptions {
    end = replaced - rng.below(150)
    for at in end - 1 - rng.below(12)..end { readings[at] = outage.reading(edit rng) }
  }

  row = repaired_list(readings, large_dial)
  expect row.usage == List.filled(299, usual) + [0]
  expect row.flags[stops..replaced].all(flag => flag is :projected)
  expect row.verdicts[stops] is :normal and row.verdicts[replaced] is :reset

  // Repeats that a burst of nonsense cuts off may be rejected with it, and then stay so.
  for at, is_chosen in trust.choose(large_dial.register(), readings, [0; 300]) {
    is_repeat = at > stops and readings[at] == readings[stops]
    expect (row.verdicts[at] is :stopped) == (is_repeat and is_chosen)
  }
}

// Columns in which a meter sends zeros, apart from one in each period.
data DeadSpell { from: u8, length: u8, period: Period, is_noisy: Bool }
type Period = Int where 2 <= it <= 48

test "a dead meter's zeros are never trusted, whatever comes between them" (
  spell: DeadSpell,
  seed: u32,
) {
  var rng = random.new(seed)
  truth = counting(1000 + rng.below(50_000), 600, edit rng)
  from = if spell.from < 10 { 0 } else { Int(spell.from) }
  end = if spell.length < 10 { 600 } else { min(from + 2 * Int(spell.length), 590) }
  if spell.is_noisy and end - from == 600 { return }  // No reading would be left.

  var readings = copy truth
  for at in from..end {
    if (at - from + 1) % spell.period != 0 {
      readings[at] = 0
    } else if spell.is_noisy {
      readings[at] = Outage.noise.reading(edit rng)
    }
  }

  row = repaired_list(readings, large_dial)
  for at, verdict in row.verdicts {
    expect verdict == if readings[at] == truth[at] { :normal } else { :rejected }
  }
}

// What a channel sends before it changes from one meter to the other.
type Changeover = at_once | after(Outage) | after_sticking

fn Changeover.damage(self, edit readings: [Int], edit rng: random.Rng) {
  for at in 1..readings.size {
    match self {
      :at_once => {}
      :after(outage) => readings[at] = outage.reading(edit rng)
      :after_sticking => readings[at] = readings[0]
    }
  }
}

test "a register that resumes its count is billed what it used, however the detour began and ended" (
  away: Changeover,
  back: Changeover,
  seed: u32,
) {
  var rng = random.new(seed)
  truth = counting(1_000_000, 300, edit rng)
  leaves = 20 + rng.below(120)
  returns = leaves + 1 + rng.below(120)

  // The other meter's counts are all above this one's, or all below.
  margin = 200 + rng.below(3000)
  start = each(truth[returns] + margin, truth[10] - margin - 60 * (returns - leaves))

  var readings = truth[..leaves] + counting(start, returns - leaves, edit rng) + truth[returns..]
  away.damage(edit readings[10..leaves], edit rng)
  back.damage(edit readings[leaves + rng.below(returns - leaves)..returns], edit rng)

  row = repaired_list(readings, large_dial)
  expect row.usage.sum() == truth[299] - truth[0] and not row.verdicts.has(:reset)
}

test "a meter that comes back from a power cut reset is charged nothing for the cut" {
  line = "5000 5020 5040 -*143 0 20 40"
  row = repaired(line, cut: "2..145")
  expect row.bill() == "20 20 {"0p ".repeat(144)}20 20" and row.columns(:reset) == [146]

  unmarked = repaired(line)
  expect unmarked.usage.sum() == 5040 and unmarked.columns(:rollover) == [146]
}

test "a reading that's a little low after a power cut isn't a turn of the dial" {
  row = repaired("5000 5020 5040 -*143 5039 5059 5079", cut: "2..145")
  expect row.usage.sum() == 79 and row.usage[2..146].sum() == 0
  expect row.columns(:rejected).size == 1 and not row.verdicts.has(:rollover)
}

test "a drop has only its unmarked half hours, or one if all are marked" {
  line = "9560 9580 9600 - - - - 0 20 40"
  enough = repaired(line, cut: "2")
  expect enough.bill() == "20 20 0s 100s 100s 100s 100s 20 20" and enough.columns(:rollover) == [7]

  too_few = repaired(line, cut: "2 3")
  expect too_few.bill() == "20 20 0p 0p 20p 20p 20p 20 20" and too_few.columns(:reset) == [7]

  all_marked = repaired("9940 9960 9980 - 20 40 60", cut: "2 3")
  expect all_marked.bill() == "20 20 20s 20s 20 20" and all_marked.columns(:rollover) == [4]
}

test "a rise has all of its half hours, marked or not" {
  expect repaired("100 - 250", cut: "0").bill() == "50s 100s"
  expect repaired("100 - 250", cut: "0 1").bill() == "75s 75s"
}

test "a drop that a power cut leaves no time for gets a row's nines rejected" {
  row = repaired("9979 9999 19..59+20 -*143 0 20 40", cut: "4..147")
  expect row.verdicts[1] is :rejected
}

test "a turn of the dial isn't a detour because it passes the old count in a gap or a standstill" {
  row = repaired("9000..9840+40 9840*4 40..9800+40 {each("-*2", "9800*2")} 9920 9960")
  expect row.usage == parse("40*274 0")
  expect row.columns(:stopped) == parse("22..25") and row.columns(:reset) == [26]
  expect not row.verdicts[..271].has(:rejected) and row.verdicts[273..] == [:normal; 2]

  expect repaired("9000..9840+40 0*4 40..9800+40 -*2 9920 9960").usage.sum() == 10_840
}

test "readings are no detour if they gained more than a possible step back" {
  more = repaired("460 480 500 0..280+20 -*11 520 540 560")
  expect more.usage.sum() == 620 and more.columns(:reset) == [3]

  as_much = repaired("460 480 500 0..260+20 -*12 520 540 560")
  expect as_much.usage.sum() == 100 and as_much.columns(:rejected) == parse("3..16")
}

test "a reset among a detour's readings gains nothing" {
  row = repaired("4900..4990+10 1000..1090+10 4000..4090+10 -*20 5400..5490+10")
  expect row.usage.sum() == 590 and row.columns(:rejected) == parse("10..29")
}

type Restart = sticks_at_rollover | is_replaced
type Lapse = goes_silent | sticks | sends_filler

test "a meter is billed for all that it counts after a reset, whatever hides it passing its old count" (
  restart: Restart,
  lapse: Lapse,
  seed: u32,
) {
  var rng = random.new(seed)
  usual = 30 + rng.below(40)
  old_count = if restart is :is_replaced { 3000 + rng.below(2000) } else { 9800 + rng.below(90) }
  var readings = List.filled_by(40, at => old_count - usual * (39 - at))
  if restart is :sticks_at_rollover { readings += List.filled(4 + rng.below(20), old_count) }
  reset_at = readings.size
  readings += List.filled_by(400, at => (20 + usual * at) % 10_000)

  passes = reset_at + (old_count - 20) / usual
  (from, end) = (passes - rng.below(12), passes + 4 + rng.below(12))
  sent = match lapse {
    :goes_silent => -1
    :sticks => readings[from - 1]
    :sends_filler => 7777
  }

  readings[from..end].fill(sent)
  row = repaired_list(readings)
  expect row.usage.sum() == usual * (readings.size - 1)

  sticks_at_next_rollover = lapse is :sticks and readings[end] < sent
  expect row.columns(:reset)
    == if sticks_at_next_rollover { [reset_at, end][..] } else { [reset_at][..] }
}

test "a burst of nonsense beside a standstill is rejected, and the days on each side are trusted" {
  repaired("20000*700 27000 27001 27002 55555 20000*785", kwh).expect_bill(0, parse("700..703"))
  repaired("19300..19999 20000*336 23000 23001 23002 55555 20000*449", kwh)
    .expect_bill(700, parse("1036..1039"))
  repaired("20000*700 55555 70000..70009 20000..20777", kwh).expect_bill(777, parse("700..710"))
  repaired("1379*700 9411 9423 1451 1701 2953 3664 5912 898 1379*781", Meter { ..kwh, digits: 4 })
    .expect_bill(0, parse("700..707"))
}

test "an empty house isn't billed for another meter's readings that come twice" {
  other = each(23_000, 70_000)
  twice = "20000*300 {other}..{other + 3} 20000*800 {other + 800}..{other + 803} 20000*381"
  repaired(twice, kwh).expect_bill(0, parse("300..303 1104..1107"))

  away = "19700..19999 20000*100 23000..23003 20000*600 23600..23603 20000*100 20001..20381"
  repaired(away, kwh).expect_bill(681, parse("400..403 1004..1007"))
}

test "one reading at the end shows that an empty house didn't roll over to zeros" {
  repaired("8728*400 2948 -*11 0*5 8728").expect_bill(0, parse("400 412..416"))
}

test "an empty house is billed nothing for readings that gained more than their step back" {
  repaired("500*700 0..280+20 -*11 500*700").expect_bill(0, parse("700..714"))
  expect repaired("500*700 0..280+20 -*11 500 520 540").columns(:reset) == [700]
}

test "a leap that ends in nonsense is no replacement, even at a count that a new meter could show" {
  repaired("5*700 7000..7002 55555 5*785", kwh).expect_bill(0, parse("700..703"))
}

test "a possible leap and then what a new meter could show is a replacement, even at the old count" {
  row = repaired("5*700 7000..7003 5*785", kwh)
  expect row.usage.sum() == 6998 and row.columns(:reset) == [704]
}

test "zeros or nines aren't an empty house's count to come back to" {
  filler = each(0, 99_999)
  row = repaired("{filler}*700 70000..70009 {filler}*779", kwh)
  expect row.columns(:normal) == parse("700..709")
}

test "a filler that comes twice isn't an empty house, however few true readings are between" {
  row = repaired("20000..20099 77777*200 20300..20303 77777*200 20504..20603", kwh)
  row.expect_bill(603, parse("100..299 304..503"))
}

// What a channel sends for a while in place of its own meter's readings.
type Nonsense = noise | other_meter | nearby_meter | filler | zeros | silence
type Burst = List<Nonsense> where it.size <= 4
type Bursts = List<Burst> where 1 <= it.size <= 12

// Returns up to 12 hours of readings, which are all more than margin away from a count.
fn nonsense(
  register: Register,
  burst: Burst,
  count: Int,
  margin: Int,
  edit rng: random.Rng,
) -> List<Int> {
  room = register.dial_size - 2 * margin - 10
  var readings = List<Int>()
  for kind in burst {
    start = rng.below(if kind is :nearby_meter { 500 } else { room })
    for at in 0..=rng.below(6) {
      offset = match kind {
        :noise => rng.below(room)
        :other_meter | :nearby_meter => start + at
        else => start
      }

      readings.push(match kind {
        :zeros => 0
        :silence => -1
        else => (count + margin + 1 + offset) % register.dial_size
      })
    }
  }

  readings
}

fn false_columns(readings: [Int], truth: [Int]) -> List<Int> {
  List
    .filled_by(readings.size, at => at)
    .filter(at => readings[at] != truth[at] and readings[at] != -1)
}

test "an empty house is billed nothing, whatever it sends for a few hours, and however often" (
  bursts: Bursts,
  seed: u32,
) {
  var rng = random.new(seed)
  meter = each(kwh, house)

  // No new meter could show this count after 12 hours.
  count = 3000 + rng.below(6000)

  // One standstill lasts for days, and the others may be as short as one reading.
  longest = rng.below(bursts.size + 1)
  var readings = List<Int>()
  for at in 0..=bursts.size {
    readings.grow_by(if at == longest { 400 } else { 1 + rng.below(2.pow(rng.below(10))) }, count)
    if bursts.get(at) is some(burst) {
      readings += nonsense(meter.register(), burst, count, meter.max_usage, edit rng)
    }
  }

  truth = List.filled(readings.size, count)
  repaired_list(readings, meter).expect_bill(0, false_columns(readings, truth))
}

// How many half hours a household takes to use a kWh.
const paces = [1, 10, 50, 100_000]

test "a house is billed what it used around bursts of nonsense, however little that is" (
  bursts: Bursts,
  seed: u32,
) {
  var rng = random.new(seed)
  var truth: List<Int> = [20_000], readings: List<Int> = [20_000]
  for at in 0..=bursts.size {
    sent = if at == 0 {
      List<Int>()
    } else {
      nonsense(kwh.register(), bursts[at - 1], truth[truth.size - 1], 1000, edit rng)
    }

    pace = paces[rng.below(paces.size)]
    for column in 0..sent.size + 48 + rng.below(400) {
      count = truth[truth.size - 1] + if rng.below(pace) == 0 { 1 } else { 0 }
      truth.push(count)
      readings.push(sent.get(column) else count)
    }
  }

  used = truth[truth.size - 1] - truth[0]
  repaired_list(readings, kwh).expect_bill(used, false_columns(readings, truth))
}

// Returns a month in which the readings from 23:00 to 01:00 each night are another register's.
fn with_nightly_fault(truth: [Int]) -> List<Int> {
  List.filled_by(truth.size, at => if (at + 2) % 48 < 5 { 70_000 + at / 8 } else { truth[at] })
}

test "a month that begins and ends in a nightly fault is billed from its own meter" {
  (truth, used) = each((parse("20000..21488"), 1488), (parse("20000*1489"), 0))
  readings = with_nightly_fault(truth)
  expect false_columns(readings, truth).size == 156
  repaired_list(readings, kwh).expect_bill(used, false_columns(readings, truth))
}

test "of two rising counts that take turns, the one with more readings is the meter's" {
  row = repaired("7000..7004 100..480+20 7005..7009 600..980+20 7010..7014")
  row.expect_bill(1080, parse("0..4 25..29 50..54"))
  expect row.flags[..5] == [:projected; 5] and row.flags[49..54] == [:projected; 5]

  repaired("100..480+20 7005..7009 600..980+20 7010..7014").expect_bill(980, parse("20..24 45..49"))
  repaired("7000..7004 100..480+20 7005 520..900+20 7006..7010")
    .expect_bill(1000, parse("0..4 25 46..50"))
}

test "a count that appears once between two spells of another is a detour, even with a spike in it" {
  between = each("100..480+20", "100..280+20 3333 320..480+20")
  repaired("7000..7004 {between} 7005..7009").expect_bill(9, parse("5..24"))
}

test "the first of two counts keeps a tie, and loses by one reading" {
  repaired("7000..7009 100..380+20 7010..7019 600..880+20 7020..7029")
    .expect_bill(29, parse("10..24 35..49"))
  repaired("7000..7009 100..380+20 7010..7019 600..900+20 7020..7029")
    .expect_bill(1200, parse("0..9 25..34 51..60"))
}

test "a count with a recorded reading isn't outvoted, and nor is a standstill" {
  readings = parse("7000..7004 100..480+20 7005..7009 600..980+20 7010..7014")
  recorded = each(Recorded { first: true }, Recorded { final: true })
  expect assess(house.register(), readings, recorded, [0; 55])
    == readings.map(reading => if reading >= 7000 { Verdict.normal } else { :rejected })

  repaired("7000*5 100..480+20 7000*5 600..980+20 7000*5").expect_bill(0, parse("5..24 30..49"))
}

test "a spike or a filler within an old meter's reach isn't its count coming back" {
  row = repaired("3000..5000+20 0..980+20 {each("5010 -*3", "6000*4")} 1080..1500+20")
  expect row.usage.sum() == 3520 and row.columns(:reset) == [101]
}

test "a new meter isn't a detour's count coming back, just because that could have reached it" {
  row = repaired("3300..3399 7000..7009 3410..3459 1..400")
  expect row.usage.sum() == 559 and row.columns(:rejected) == parse("100..109")
}

test "a house is billed from its own meter wherever its batch begins and ends in a fault that recurs" (
  seed: u32,
) {
  var rng = random.new(seed)
  (pace, other_pace) = (each(paces), 1 + rng.below(8))
  length = 2 + rng.below(20)
  period = 2 * length + 10 + rng.below(each(40, 250))
  (phase, other) = (rng.below(period), each(10_000, 70_000))
  truth = List.filled_by(3 * period + rng.below(700), at => 20_000 + at / pace)
  readings = List.filled_by(truth.size, at => {
    if (at + phase) % period < length { other + at / other_pace } else { truth[at] }
  })

  row = repaired_list(readings, kwh)
  expect row.columns(:rejected) == false_columns(readings, truth) and not row.verdicts.has(:reset)

  trusted = row.columns(:normal)
  (first, last) = (trusted[0], trusted[trusted.size - 1])
  expect row.usage[first..last].sum() == truth[last] - truth[first]
}
