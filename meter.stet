// Turns cumulative meter readings into half-hourly usage, for a batch job in C.

// A row that aborted or hung would lose the batch, with the rows above it already overwritten.
must not panic
must terminate

import ./src/calendar { Day, HalfHour, last_day }
import ./src/exchange { Exchange, ExchangeVerdicts }
import ./src/register { Meter }
import ./src/row { Flag }
import ./src/verdict { Verdict }

// A half hour in local time.
pub data Slot {
  // One of the Day constants. It's a plain byte, so that a wrong one is refused and doesn't abort.
  day: u8,
  // It's 0 for the one that starts at midnight, and at most 47.
  half_hour: Int,
}

// Two matrices with the same shape as the readings, and a list as long as that of the exchanges.
pub data Report {
  // What was decided about the reading that was in each cell.
  verdicts: List<Verdict>,
  // Where the usage that's now in each cell came from.
  flags: List<Flag>,
  // What was decided about each record's readings, in the order they were given.
  exchanges: List<ExchangeVerdicts>,
}

// Why a batch was refused. Of several problems it's the first below, at its first row or column.
pub type Problem =
  // The matrix doesn't have a row for each meter and a column for each slot, or the marks don't
  // number the same as its cells.
  | wrong_size
  // The meter in this row has digits or max_usage out of range.
  | bad_meter(Int)
  // The slot in this column has a day or a half_hour out of range.
  | bad_slot(Int)
  // The record at this place in the list is outside the matrix, has a meter that's out of range, or
  // doesn't come strictly after the one before.
  | bad_exchange(Int)

// Replaces each reading with the usage in the half hour that it begins. cells has one row after
// another, a row for each meter and a column for each slot. The last column only closes the half
// hour before it, so it becomes 0.
export fn repair(meters: [Meter], slots: [Slot], edit cells: [Int]) -> Report fails Problem {
  spec refusal = first_problem(meters, slots, [], none, cells.size)

  claim succeeds == (refusal is none)
  claim if fails problem { refusal == problem and cells == old cells }
  claim if succeeds {
    rows_are_repaired(meters, slots.size, [], none, old cells, cells, result)
  }

  repair_with_exchanges(meters, slots, [], edit cells)
}

// Does the same as repair, given the records of meter exchanges in order of row, then column. Each
// row starts with its meter in meters.
export fn repair_with_exchanges(
  meters: [Meter],
  slots: [Slot],
  exchanges: [Exchange],
  edit cells: [Int],
) -> Report fails Problem {
  spec refusal = first_problem(meters, slots, exchanges, none, cells.size)

  claim succeeds == (refusal is none)
  claim if fails problem { refusal == problem and cells == old cells }
  claim if succeeds {
    result.exchanges.size == exchanges.size
      and rows_are_repaired(meters, slots.size, exchanges, none, old cells, cells, result)
  }

  check_batch(meters, slots, exchanges, cells.size)
  repair_rows(meters, slots, exchanges, none, edit cells)
}

// Does the same as repair_with_exchanges, and keeps estimates out of power cuts. marks has a byte
// for each cell. Any but 0 means that the row's supply was off for the whole half hour that the
// cell begins.
export fn repair_with_power_cuts(
  meters: [Meter],
  slots: [Slot],
  exchanges: [Exchange],
  marks: [u8],
  edit cells: [Int],
) -> Report fails Problem {
  spec refusal = first_problem(meters, slots, exchanges, marks, cells.size)

  claim succeeds == (refusal is none)
  claim if fails problem { refusal == problem and cells == old cells }
  claim if succeeds {
    result.exchanges.size == exchanges.size
      and rows_are_repaired(meters, slots.size, exchanges, marks, old cells, cells, result)
  }

  if marks.size != cells.size { fail :wrong_size }
  check_batch(meters, slots, exchanges, cells.size)
  repair_rows(meters, slots, exchanges, marks, edit cells)
}

fn check_batch(meters: [Meter], slots: [Slot], exchanges: [Exchange], cell_count: Size)
    fails Problem {
  width = slots.size
  if meters.size.checked_mul(width) != cell_count { fail :wrong_size }
  if meters.find_where(meter => not meter.is_valid()) is some(at) { fail :bad_meter(at) }
  if slots.find_where(slot => not slot.is_valid()) is some(at) { fail :bad_slot(at) }
  if find_bad_exchange(exchanges, meters.size, width) is some(at) { fail :bad_exchange(at) }
}

fn repair_rows(
  meters: [Meter],
  slots: [Slot],
  exchanges: [Exchange],
  marks: [u8]?,
  edit cells: [Int],
) -> Report {
  proved require cells.size == meters.size * slots.size
  proved require if marks is some(all) { all.size == cells.size }
  proved require first_bad_meter(meters) is none, first_bad_slot(slots) is none
  proved require are_good(exchanges, meters.size, slots.size)
  claim result.exchanges.size == exchanges.size
  claim rows_are_repaired(meters, slots.size, exchanges, marks, old cells, cells, result)

  width = slots.size
  checked_slots = slots.map(slot => slot.checked())
  unmarked = List.filled(width, u8(0))

  // If there's no memory for the report, that has to show before any row is overwritten.
  var report = Report { verdicts: [], flags: [], exchanges: [] }
  report.verdicts.reserve(cells.size)
  report.flags.reserve(cells.size)
  report.exchanges.reserve(exchanges.size)

  for at, meter in meters {
    // The rows above are repaired, and the rest are untouched.
    invariant rows_are_repaired(meters[..at], width, exchanges, marks, old cells, cells, report)
    invariant cells[at * width..] == (old cells)[at * width..]

    start = at * width
    pending = exchanges[report.exchanges.size..]
    own = pending[..pending.find_where(record => record.row > at) else pending.size]
    own_marks = if marks is some(all) { all[start..start + width] } else { unmarked[..] }
    (verdicts, flags, record_verdicts) = exchange.repair(
      meter.register(),
      own,
      checked_slots,
      own_marks,
      edit cells[start..start + width],
    )
    report.verdicts.append(verdicts)
    report.flags.append(flags)
    report.exchanges.append(record_verdicts)
  }

  report
}

fn find_bad_exchange(exchanges: [Exchange], rows: Size, width: Size) -> Int? {
  claim (result is none) == are_good(exchanges, rows, width)
  claim result == first_bad_exchange(exchanges, rows, width)

  for at, record in exchanges {
    invariant are_good(exchanges[..at], rows, width)

    is_inside = 0 <= record.row < rows and 0 <= record.column < width
    is_in_order =
      at == 0 or (exchanges[at - 1].row, exchanges[at - 1].column) < (record.row, record.column)
    if not (is_inside and is_in_order and record.new_meter.is_valid()) { return at }
  }

  none
}

fn Slot.is_valid(self) -> Bool {
  @day <= Int(last_day) and HalfHour.of(@half_hour) is not none
}

fn Slot.checked(self) -> calendar.Slot {
  require @is_valid()
  claim Int(result.day) == @day and result.half_hour == @half_hour

  calendar.Slot { day: Day.all[@day], half_hour: @half_hour }
}

// Says why a batch is refused, if it is. A call that takes no marks has none.
spec fn first_problem(
  meters: [Meter],
  slots: [Slot],
  exchanges: [Exchange],
  marks: [u8]?,
  cell_count: Int,
) -> Problem? {
  if cell_count != meters.size * slots.size { return :wrong_size }
  if marks is some(all) and all.size != cell_count { return :wrong_size }
  if first_bad_meter(meters) is some(at) { return :bad_meter(at) }
  if first_bad_slot(slots) is some(at) { return :bad_slot(at) }
  if first_bad_exchange(exchanges, meters.size, slots.size) is some(at) { return :bad_exchange(at) }
  none
}

spec fn is_in_range(meter: Meter) -> Bool { 1 <= meter.digits <= 18 and meter.max_usage >= 1 }

spec fn first_bad_meter(meters: [Meter]) -> Int? {
  meters.find_where(meter => not is_in_range(meter))
}

spec fn first_bad_slot(slots: [Slot]) -> Int? {
  slots.find_where(slot => not (slot.day < 4 and 0 <= slot.half_hour < 48))
}

spec fn first_bad_exchange(exchanges: [Exchange], rows: Int, width: Int) -> Int? {
  range_list(0, exchanges.size).find_where(at => not are_good(exchanges[..=at], rows, width))
}

spec fn are_good(exchanges: [Exchange], rows: Int, width: Int) -> Bool {
  every at, record in exchanges {
    0 <= record.row < rows
      and 0 <= record.column < width
      and is_in_range(record.new_meter)
      and every before in 0..at {
        earlier = exchanges[before]
        earlier.row < record.row or (earlier.row == record.row and earlier.column < record.column)
      }
  }
}

// Returns where a row's records begin in the list.
spec fn records_above(exchanges: [Exchange], at: Int) -> Int {
  exchanges.find_where(record => record.row >= at) else exchanges.size
}

spec fn rows_are_repaired(
  meters: [Meter],
  width: Int,
  exchanges: [Exchange],
  marks: [u8]?,
  readings: [Int],
  usage: [Int],
  report: Report,
) -> Bool {
  report.verdicts.size == meters.size * width
    and report.flags.size == meters.size * width
    and report.exchanges.size == records_above(exchanges, meters.size)
    and every at, meter in meters {
      (start, end) = (at * width, at * width + width)
      (first, next) = (records_above(exchanges, at), records_above(exchanges, at + 1))
      meter.is_valid()
        and 0 <= first <= next <= report.exchanges.size
        and 0 <= start <= end <= min(readings.size, usage.size)
        and if marks is some(all) { end <= all.size }
        and exchange.is_repaired(
          meter.register(),
          exchanges[first..next],
          readings[start..end],
          if marks is some(all) { all[start..end] } else { List.filled(width, u8(0)) },
          usage[start..end],
          report.verdicts[start..end],
          report.flags[start..end],
          report.exchanges[first..next],
        )
    }
}
