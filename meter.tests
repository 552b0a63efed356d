import random
import ./src/register { Digits, MaxUsage }

const house = Meter { digits: 4, max_usage: 100 }

fn slot(day: Day, half_hour: Int) -> Slot { Slot { day: u8(Int(day)), half_hour } }

fn weekdays(count: Size) -> List<Slot> {
  List.filled_by(count, column => slot(:weekday, column % 48))
}

fn record(row: Int, column: Int, final_reading: Int = -1, first_reading: Int = -1) -> Exchange {
  Exchange { row, column, final_reading, first_reading, new_meter: house }
}

test "a bad batch is refused untouched, and the problem says where" {
  var cells = [1, 2, 3, 4]
  expect repair([house], weekdays(2), edit cells) fails :wrong_size

  bad = each(
    Meter { ..house, digits: 0 },
    Meter { ..house, digits: 19 },
    Meter { ..house, max_usage: 0 },
  )
  expect repair([house, bad], weekdays(2), edit cells) fails :bad_meter(1)

  slots = weekdays(1) + [each(slot(:sunday, -1), slot(:sunday, 48), Slot { day: 4, half_hour: 0 })]
  expect repair([house, house], slots, edit cells) fails :bad_slot(1)
  expect cells == [1, 2, 3, 4]
}

test "of several problems, the first is named" {
  (no_digits, late) = (Meter { ..house, digits: 0 }, slot(:weekday, 48))
  slots = weekdays(2) + [late, late]
  var cells = List.filled(12, 0)
  expect repair([house, no_digits], slots, edit cells) fails :wrong_size
  expect repair([house, no_digits, no_digits], slots, edit cells) fails :bad_meter(1)
  expect repair([house; 3], slots, edit cells) fails :bad_slot(2)
}

test "a batch with a bad record is refused untouched, and the first is named after other problems" {
  (exchanges, bad): (List<Exchange>, Int) = each(
    ([record(2, 0)], 0),
    ([record(-1, 0)], 0),
    ([record(0, 6)], 0),
    ([record(0, -1)], 0),
    ([Exchange { ..record(0, 3), new_meter: Meter { ..house, digits: 19 } }], 0),
    ([Exchange { ..record(0, 3), new_meter: Meter { ..house, max_usage: 0 } }], 0),
    ([record(0, 3), record(0, 3)], 1),
    ([record(1, 2), record(0, 4)], 1),
    ([record(0, 1), record(0, 4), record(0, 2), record(5, 0)], 2),
  )

  readings = List.filled_by(12, at => 100 + at)
  var cells = copy readings
  expect repair_with_exchanges(
    [house; 2],
    weekdays(6),
    exchanges,
    edit cells,
  ) fails Problem.bad_exchange(bad)

  slots = weekdays(5) + [slot(:weekday, 48)]
  expect repair_with_exchanges([house; 2], slots, exchanges, edit cells) fails :bad_slot(5)
  expect cells == readings
}

test "a later row's record may have an earlier column" {
  var cells = List.filled(12, 100)
  report = repair_with_exchanges([house; 2], weekdays(6), [record(0, 4), record(1, 2)], edit cells)
  expect report.exchanges.size == 2
}

test "marks that don't number the same as the cells are refused untouched, before other problems" {
  readings = List.filled_by(12, at => 100 + at)
  var cells = copy readings
  marks = List.filled(each(0, 6, 11, 13), u8(0))
  meters = [house, each(house, Meter { ..house, digits: 0 })]
  expect repair_with_power_cuts(meters, weekdays(6), [], marks, edit cells) fails :wrong_size
  expect cells == readings
}

test "a batch may be empty" {
  var cells = List<Int>()
  expect repair([], weekdays(3), edit cells).flags == []
  expect repair([house], [], edit cells).flags == []
}

test "an empty batch takes no marks" {
  var cells = List<Int>()
  expect repair_with_power_cuts([], weekdays(3), [], [], edit cells).flags == []
  expect repair_with_power_cuts([house], [], [], [], edit cells).flags == []
  expect repair_with_power_cuts([house], [], [], [0], edit cells) fails :wrong_size
}

test "each row is judged by its own meter" {
  drop = [9980, 9985, 9990, 40, 45, 50]
  var cells = drop[..] + drop + drop
  meters = [house, Meter { ..house, max_usage: 10 }, Meter { ..house, digits: 5 }]
  report = repair(meters, weekdays(6), edit cells)
  expect cells == [5, 5, 50, 5, 5, 0, 5, 5, 5, 5, 5, 0, 5, 5, 5, 5, 5, 0]
  expect [3, 9, 15].map(at => report.verdicts[at]) == [:rollover, :reset, :reset]
  expect [2, 8, 14].map(at => report.flags[at]) == [:measured, :projected, :projected]
}

test "an estimate follows the day and the half hour that the caller gave" {
  day = each(Day.all)
  slots = Day.all.map(each => slot(each, 47)) + [slot(day, 0), slot(day, 47), slot(day, 0)]
  var cells = [0, 10, 30, 60, 100, 199, -1]
  _ = repair([house], slots, edit cells)
  expect cells == [10, 20, 30, 40, 99, 10 * (Int(day) + 1), 0]
}

test "the largest register can turn almost fully in a gap" {
  top = 999_999_999_999_999_999
  var cells = [-1, 0, top, -1, -1, top - 1]
  _ = repair([Meter { digits: 18, max_usage: Int.max_value() }], weekdays(6), edit cells)
  expect cells == [top / 2 + 1, top, top / 3, top / 3, top / 3, 0]
}

test "a later batch may reject the reading that ended a bill, and the README's way makes that good" {
  readings = [100, 110, 120, 120, 120, 120, 400, 410]
  var first = copy readings[..5], second = copy readings[..]
  earlier = repair([house], weekdays(5), edit first).verdicts
  later = repair([house], weekdays(8), edit second).verdicts
  expect earlier[4] is :normal and later[4] is :rejected
  expect first.sum() + second[4..].sum() == 170

  agreed = later[..5].find_last_where(verdict => verdict.is_trusted()) else panic("120 is trusted")
  expect earlier[agreed].is_trusted()
  expect first.sum() + (second[agreed..].sum() - first[agreed..].sum()) == 410 - 100
}

test "a later batch may find that the reading which ended a bill was a stopped meter's" {
  readings = [100, 110, 120, 120, 120, 120, 3, 13, 23]
  var first = copy readings[..5], second = copy readings[..]
  earlier = repair([house], weekdays(5), edit first).verdicts
  later = repair([house], weekdays(9), edit second).verdicts
  expect earlier[4].is_trusted() and not later[4].is_trusted()
  expect earlier[2].is_trusted() and later[2].is_trusted()
  expect first.sum() + (second[2..].sum() - first[2..].sum()) == 80
}

test "a replacement in a gap is billed from its record, and guessed without one" {
  readings = [9700, 9720, 9740, -1, -1, -1, -1, 40, 60]
  var cells = readings[..] + readings
  report = repair_with_exchanges([house; 2], weekdays(9), [record(1, 5, 9800, 0)], edit cells)
  expect cells[..9] == [20, 20, 60, 60, 60, 60, 60, 20, 0]
  expect cells[9..] == [20, 20, 20, 20, 20, 20, 20, 20, 0]

  flags = [Flag.measured; 2][..] + [Flag.spread; 5] + [:measured, :closing]
  opening = [Verdict.normal; 3][..] + [Verdict.missing; 4]
  expect report.flags == flags + flags
  expect report.verdicts == opening + [:rollover, :normal] + opening + [:normal, :normal]
  expect report.exchanges == [ExchangeVerdicts { final_reading: :normal, first_reading: :normal }]
}

test "each record goes to its own row, and its verdicts come back in the list's order" {
  var cells = [9980, 9990, 10].repeat(4)
  exchanges = [record(0, 2, 5, -1), record(2, 0, 12_345, 100), record(2, 1, 7000, 3), record(3, 2)]
  report = repair_with_exchanges([house; 4], weekdays(3), exchanges, edit cells)
  expect cells == [10, 15, 0, 10, 20, 0, 7, 7, 0, 10, 10, 0]
  expect report.exchanges.map(judged => "{judged.final_reading.name}/{judged.first_reading.name}")
    == ["rollover/missing", "rejected/normal", "reset/normal", "missing/missing"]
}

test "each row has its own marks, and any byte but 0 is one" {
  var cells = [100, 120, -1, -1, -1, 200, 220].repeat(2)
  var unmarked = copy cells
  marks: [u8] = [0, 0, 0, 0, 0, 0, 0, 0, 0, 1, 255, 0, 0, 0]
  report = repair_with_power_cuts([house; 2], weekdays(7), [], marks, edit cells)
  expect cells[..7] == [20, 20, 20, 20, 20, 20, 0]
  expect cells[7..] == [20, 40, 0, 0, 40, 20, 0]

  flags = [Flag.measured][..] + [Flag.spread; 4] + [:measured, :closing]
  expect report.flags == flags + flags
  expect report == repair([house; 2], weekdays(7), edit unmarked)
}

test "a mark in the last column does nothing, to its own row or the next" {
  var cells = [100, -1, 140, -1, 100, 120, 100, 120, -1]
  _ = repair_with_power_cuts([house; 3], weekdays(3), [], [0, 0, 1, 0, 0, 1, 0, 0, 1], edit cells)
  expect cells == [20, 20, 0].repeat(3)
}

type Episode = working | flat_out | idle | silent | stuck | noisy | sending(Int) | nines | replaced

// Returns what a meter sends as it goes through the episodes, each of a random length.
fn readings_from(meter: Meter, episodes: [Episode], edit rng: random.Rng) -> List<Int> {
  dial_size = 10.pow(meter.digits)
  most = min(meter.max_usage, dial_size - 1)
  var total = rng.below(dial_size), readings = List<Int>()
  for episode in episodes {
    if episode is :replaced { total = rng.below(dial_size) }
    opening = total
    for _ in 0..=rng.below(30) {
      total += match episode {
        :idle => 0
        :flat_out => most
        else => rng.below(most + 1)
      }

      total %= dial_size
      readings.push(match episode {
        :silent => -1
        :stuck => opening
        :noisy => rng.below(dial_size)
        :sending(value) => value
        :nines => dial_size - 1
        else => total
      })
    }
  }

  readings
}

test "the spec's rules hold whatever a meter sends" (
  digits: Digits,
  max_usage: MaxUsage,
  episodes: List<Episode>,
  seed: u32,
) {
  meter = Meter { digits, max_usage }
  var rng = random.new(seed)
  readings = readings_from(meter, episodes, edit rng)
  var usage = copy readings
  report = repair([meter], weekdays(usage.size), edit usage)
  expect usage.all(amount => 0 <= amount <= max_usage)

  // Adding the usage back onto the dial has to arrive at each trusted reading.
  var dial: Int? = none
  for at, verdict in report.verdicts {
    match verdict {
      :normal => { expect dial is none or dial == readings[at] }
      :rollover => { expect dial == readings[at] + 10.pow(digits) }
      :reset => { expect report.flags[at - 1] is :projected | :unknown }
      :missing | :rejected => {
        expect not report.flags[max(at - 1, 0)..at + 1].has(:measured)
      }
      :stopped => {
        expect dial == readings[at]
        expect report.flags[at - 1..at + 1].all(flag => flag is :projected | :unknown)
      }
      :superseded => panic("the row has no exchange")
    }

    if verdict.is_trusted() { dial = readings[at] }
    if report.flags[at] is :measured | :spread { dial = dial.map(total => total + usage[at]) }
  }
}

fn has_impossible_step(meter: Meter, readings: [Int]) -> Bool {
  dial_size = 10.pow(meter.digits)
  shown = List.filled_by(readings.size, at => at).filter(at => 0 <= readings[at] < dial_size)
  for at in 1..shown.size {
    (from, to) = (shown[at - 1], shown[at])
    energy = (readings[to] - readings[from]).floor_mod(dial_size)
    if energy.ceil_div(to - from) > meter.max_usage { return true }
  }

  false
}

test "a row with an impossible step is billed as though its nines hadn't arrived" (
  digits: Digits,
  max_usage: MaxUsage,
  episodes: List<Episode>,
  seed: u32,
) {
  (meter, nines) = (Meter { digits, max_usage }, 10.pow(digits) - 1)
  var rng = random.new(seed)
  readings = readings_from(meter, episodes, edit rng)
  var usage = copy readings
  report = repair([meter], weekdays(usage.size), edit usage)
  if not has_impossible_step(meter, readings) {
    for at, verdict in report.verdicts {
      expect verdict.is_trusted() == (0 <= readings[at] <= nines)
    }

    return
  }

  var expected_usage = readings.map(reading => if reading == nines { -1 } else { reading })
  expected = repair([meter], weekdays(usage.size), edit expected_usage)
  expect usage == expected_usage and report.flags == expected.flags
  for at, verdict in report.verdicts {
    expect verdict == if readings[at] == nines { :rejected } else { expected.verdicts[at] }
  }
}

// What one of a household's meters goes through, and what the fitter writes down for it.
data History { digits: Digits, max_usage: MaxUsage, episodes: Episodes, first: Entry, final: Entry }
type Entry = as_sent | blank | zero | all_nines | mistyped | too_long
type Episodes = List<Episode> where it.size <= 6
type Histories = List<History> where 1 <= it.size <= 4

fn History.meter(self) -> Meter { Meter { digits: @digits, max_usage: @max_usage } }

// Returns the meter's readings, from its first recorded one to its final one.
fn History.readings(self, edit rng: random.Rng) -> List<Int> {
  var readings = readings_from(@meter(), @episodes, edit rng)
  while readings.size < 2 { readings.push(-1) }
  dial_size = 10.pow(@digits)
  for (at, entry) in [(0, @first), (readings.size - 1, @final)] {
    readings[at] = match entry {
      :as_sent => readings[at]
      :blank => -1
      :zero => 0
      :all_nines => dial_size - 1
      :mistyped => rng.below(dial_size)
      :too_long => dial_size
    }
  }

  readings
}

// One meter's part of a row. Its verdicts include its recorded readings'.
data Share { usage: List<Int>, flags: List<Flag>, verdicts: List<Verdict> }

// Returns a row that has these meters in turn, with an exchange at both ends of each.
fn row_of(meters: [Meter], series: [List<Int>], exchange_cell: Int) -> (List<Int>, List<Exchange>) {
  var cells: List<Int> = [exchange_cell], exchanges: List<Exchange> = [record(0, 0)]
  for at, readings in series {
    exchanges[at] = Exchange { ..exchanges[at], first_reading: readings[0], new_meter: meters[at] }
    cells += readings[1..readings.size - 1] + [exchange_cell]
    exchanges.push(record(0, cells.size - 1, readings[readings.size - 1]))
  }

  (cells, exchanges)
}

fn repair_in_turn(meters: [Meter], series: [List<Int>], exchange_cell: Int) -> List<Share> {
  (readings, exchanges) = row_of(meters, series, exchange_cell)
  var cells = readings
  report = repair_with_exchanges([house], weekdays(cells.size), exchanges, edit cells)
  List.filled_by(series.size, at => {
    (from, to) = (exchanges[at].column, exchanges[at + 1].column)
    (first, final) = (report.exchanges[at].first_reading, report.exchanges[at + 1].final_reading)
    verdicts = [first][..] + report.verdicts[from + 1..to] + [final]
    Share { usage: cells[from..to], flags: report.flags[from..to], verdicts }
  })
}

fn Share.exact_total(self) -> i128 {
  var total: i128 = 0
  for at, flag in @flags {
    if flag is :measured | :spread { total += @usage[at] }
  }

  total
}

test "a meter's verdicts and exact total owe nothing to the row's other meters, or an exchange's cell" (
  histories: Histories,
  exchange_cell: Int,
  seed: u32,
) {
  var rng = random.new(seed)
  meters = histories.map(history => history.meter())
  series = histories.map(history => history.readings(edit rng))
  for at, share in repair_in_turn(meters, series, exchange_cell) {
    (meter, readings) = (meters[at], series[at])
    alone = repair_in_turn([meter], [readings], -1)[0]
    expect share.verdicts == alone.verdicts and share.exact_total() == alone.exact_total()
    expect share.usage.all(amount => 0 <= amount <= meter.max_usage)
    for end in [0, readings.size - 1] {
      expect share.verdicts[end].is_trusted() == (0 <= readings[end] < 10.pow(meter.digits))
    }
  }
}

// Returns marks for power cuts that are short, long or the whole row.
fn random_marks(count: Size, edit rng: random.Rng) -> List<u8> {
  usual_length = 2.pow(1 + rng.below(7))
  var is_off = rng.below(2) == 0, marks = List<u8>()
  for _ in 0..count {
    if rng.below(usual_length) == 0 { is_off = not is_off }
    marks.push(if is_off { u8(1 + rng.below(255)) } else { 0 })
  }

  marks
}

// Says whether the meter could roll over from one of its readings to a later value by some column,
// but for the marks.
fn rules_out_drop(meter: Meter, readings: [Int], marks: [u8]) -> Bool {
  register = meter.register()
  for from, high in readings {
    var lows = List<Int>(), unmarked = 0
    for to in from + 1..readings.size {
      if marks[to - 1] == 0 { unmarked += 1 }
      if 0 <= readings[to] < high < register.dial_size { lows.push(readings[to]) }
      if lows.any(low => {
        register.can_reach(high, low, to - from)
          and not register.can_reach(high, low, max(unmarked, 1))
      }) {
        return true
      }
    }
  }

  false
}

test "unless they decide a drop, marks only remove their own projections, and move energy in their gaps" (
  histories: Histories,
  has_records: Bool,
  seed: u32,
) {
  var rng = random.new(seed)
  meters = histories.map(history => history.meter())
  series = histories.map(history => history.readings(edit rng))
  (readings, records) = row_of(meters, series, -1)
  exchanges = if has_records { records[..] } else { [] }
  (slots, marks) = (weekdays(readings.size), random_marks(readings.size, edit rng))
  var before = copy readings, after = copy readings
  report = repair_with_exchanges(meters[..1], slots, exchanges, edit before)
  if repair_with_power_cuts(meters[..1], slots, exchanges, marks, edit after) != report {
    expect if has_records {
      List
        .filled_by(series.size, at => {
          rules_out_drop(meters[at], series[at], marks[records[at].column..])
        })
        .has(true)
    } else {
      rules_out_drop(meters[0], readings, marks)
    }

    return
  }

  var from = 0
  for at, flag in report.flags {
    if flag is not :spread {
      expect after[at] == if flag is :projected and marks[at] != 0 { 0 } else { before[at] }
    }

    if report.verdicts[at].is_trusted() or exchanges.any(exchange => exchange.column == at) {
      if report.flags[from] is :spread { expect after[from..at].sum() == before[from..at].sum() }
      if marks[from..at].all(mark => mark == 0) { expect after[from..at] == before[from..at] }
      from = at
    }
  }
}

test "a row with no half hour marked gets the same answer as in a batch with no marks" (
  histories: Histories,
  has_records: Bool,
  last_mark: u8,
  seed: u32,
) {
  var rng = random.new(seed)
  meters = histories.map(history => history.meter())
  (readings, records) = row_of(meters, histories.map(history => history.readings(edit rng)), -1)
  exchanges = if has_records { records.map(each => Exchange { ..each, row: 1 }) } else { [] }

  // It's the middle row of three, and the others have power cuts.
  width = readings.size
  var marks = random_marks(3 * width, edit rng)
  marks[width..2 * width].fill(0)
  marks[2 * width - 1] = last_mark

  (first_meters, slots) = ([meters[0]; 3], weekdays(width))
  var before = readings.repeat(3), after = readings.repeat(3)
  report = repair_with_exchanges(first_meters, slots, exchanges, edit before)
  marked = repair_with_power_cuts(first_meters, slots, exchanges, marks, edit after)
  expect marked.verdicts[width..2 * width] == report.verdicts[width..2 * width]
  expect marked.flags[width..2 * width] == report.flags[width..2 * width]
  expect marked.exchanges == report.exchanges
  expect after[width..2 * width] == before[width..2 * width]
}
