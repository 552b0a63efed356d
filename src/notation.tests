// How the tests write a row, and what became of it. README.md writes rows in the same way.
//
//   -          a missing reading
//   5*700      700 readings of 5
//   10..19     readings that rise by 1, as 19..10 fall by 1
//   0..80+40   readings that rise by 40
//   [30/5]27   an exchange whose final reading is 30 and whose first is 5, in a cell that holds 27
//   [30/5]     the same, in a cell that's missing
//
// A list of columns is written like a row. Column 0 is midnight on a Monday.

import ./calendar { Slot }
import ./exchange { Exchange, ExchangeVerdicts }
import ./register { Meter }
import ./row { Flag }
import ./trust
import ./verdict { Recorded, Verdict, no_reading }

pub const house = Meter { digits: 4, max_usage: 100 }
pub const kwh = Meter { digits: 5, max_usage: 12 }

pub data Repaired {
  usage: List<Int>,
  verdicts: List<Verdict>,
  flags: List<Flag>,
  // The verdicts of each exchange's readings, by its column.
  records: Map<Int, ExchangeVerdicts>,
}

// Repairs a row, with the columns in cut marked as a power cut. Each exchange fits new_meter, or
// else one like the first.
pub fn repaired(
  line: Str,
  meter: Meter = house,
  cut: Str = "",
  new_meter: Meter? = none,
) -> Repaired {
  (readings, exchanges) = parse_row(line, new_meter else meter)
  repair_row(meter, readings, exchanges, parse(cut))
}

// Repairs a row that a test has worked out or drawn.
pub fn repaired_list(readings: [Int], meter: Meter = house) -> Repaired {
  repair_row(meter, readings, [], [])
}

// Writes each half hour's usage and its flag's letter, as in "20 25s 25s", without the closing 0.
pub fn Repaired.bill(self) -> Text {
  List.filled_by(@usage.size - 1, at => "{@usage[at]}{letter(@flags[at])}").join(" ")
}

table letter(flag: Flag) -> Str {
  :measured  => ""
  :spread    => "s"
  :projected => "p"
  :unknown   => "?"
  :closing   => "c"
}

// Writes the row with each reading's verdict in its place, as in "normal*3 - [reset/normal]".
pub fn Repaired.judged(self) -> Text {
  cells = List.filled_by(@verdicts.size, column => {
    cell = word_for(@verdicts[column])
    record = @records.get(column) else return cell
    recorded = "[{word_for(record.final_reading)}/{word_for(record.first_reading)}]"
    if cell == "-" { recorded } else { recorded + cell }
  })

  cells
    .chunks_by(cell => cell)
    .map(same => if same.size == 1 { same[0] } else { "{same[0]}*{same.size}" })
    .join(" ")
}

fn word_for(verdict: Verdict) -> Text {
  if verdict is :missing { "-" } else { verdict.name }
}

pub fn Repaired.columns(self, verdict: Verdict) -> List<Int> {
  List.filled_by(@verdicts.size, at => at).filter(at => @verdicts[at] == verdict)
}

// Checks a row's total, that just these columns are rejected, and that none is reset or stopped.
pub fn Repaired.expect_bill(self, total: Int, rejected: [Int]) {
  expect @usage.sum() == total
  expect @columns(:rejected) == rejected
  expect @verdicts.all(verdict => verdict is :normal | :rollover | :rejected | :missing)
}

// Writes a T for each of a house's readings that trust.choose picks, and a dot for each other.
pub fn chosen(line: Str, recorded: Recorded = Recorded {}) -> Text {
  readings = parse(line)
  trust.choose(house.register(), readings, unmarked(readings.size), recorded)
    .map(is_trusted => if is_trusted { "T" } else { "." })
    .join("")
}

pub fn unmarked(size: Size) -> List<u8> { List.filled(size, u8(0)) }

// Reads a list of columns, or a row that has no exchange.
pub fn parse(line: Str) -> List<Int> { line.words().list().flat_map(word => parse_word(word)) }

fn parse_row(line: Str, new_meter: Meter) -> (List<Int>, List<Exchange>) {
  var readings = List<Int>(), exchanges = List<Exchange>()
  for word in line.words() {
    if word.strip_prefix("[") is some(rest)
        and rest.cut('/') is (final, some(after))
        and after.cut(']') is (first, some(cell)) {
      (column, final_reading, first_reading) = (readings.size, number(final), number(first))
      exchanges.push(Exchange { row: 0, column, final_reading, first_reading, new_meter })
      readings.push(if cell.is_empty() { no_reading } else { number(cell) })
    } else {
      readings += parse_word(word)
    }
  }

  (readings, exchanges)
}

fn parse_word(word: Str) -> List<Int> {
  if word.cut_text("..") is (first, some(rest)) {
    (last, stride) = rest.cut('+')
    (from, to) = (number(first), number(last))
    step = number(stride else "1") * if to < from { -1 } else { 1 }
    return List.filled_by(checked_length((to - from) / step + 1), at => from + at * step)
  }

  (value, times) = word.cut('*')
  List.filled(checked_length(number(times else "1")), number(value))
}

// A thorough run damages the tests' rows, and a few more digits could otherwise fill its memory.
fn checked_length(readings: Int) -> Int {
  if readings > 2000 { panic("no test has {readings} readings in one word") }
  readings
}

fn number(text: Str) -> Int {
  if text == "-" { no_reading } else { text.to_int() else panic("{text} isn't a number") }
}

pub fn slot_at(column: Int) -> Slot {
  day = column / 48 % 7
  Slot {
    day: if day == 5 { :saturday } else if day == 6 { :sunday } else { :weekday },
    half_hour: column % 48,
  }
}

fn repair_row(meter: Meter, readings: [Int], exchanges: [Exchange], cut: [Int]) -> Repaired {
  var usage = copy readings, marks = unmarked(readings.size)
  for column in cut { marks[column] = 1 }
  slots = List.filled_by(readings.size, column => slot_at(column))
  (verdicts, flags, record_verdicts) =
    exchange.repair(meter.register(), exchanges, slots, marks, edit usage)

  // These hold of every row, so no test has to repeat them.
  expect readings.is_empty() or (usage.last() == 0 and flags.last() == :closing)
  for column, reading in readings { expect_missing_if_absent(reading, verdicts[column]) }

  var records = Map<Int, ExchangeVerdicts>()
  for at, record in exchanges {
    expect_missing_if_absent(record.final_reading, record_verdicts[at].final_reading)
    expect_missing_if_absent(record.first_reading, record_verdicts[at].first_reading)
    records[record.column] = record_verdicts[at]
  }

  Repaired { usage, verdicts, flags, records }
}

fn expect_missing_if_absent(reading: Int, verdict: Verdict) {
  expect (verdict is :missing) == (reading == no_reading)
}

expect parse("5*2 - 10..12 9..8 0..80+40") == [5, 5, -1, 10, 11, 12, 9, 8, 0, 40, 80]
