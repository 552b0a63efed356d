// Turns cumulative meter readings into half-hourly usage, for a batch job in C.

// A row that aborted or hung would lose the batch, with the rows above it already overwritten.
must not panic
must terminate

import ./src/calendar { Day, HalfHour, last_day }
import ./src/register { Meter }
import ./src/row { Flag }
import ./src/verdict { Verdict }

// A half hour in local time.
pub data Slot {
  // One of the Day constants. It's a plain byte, so that a wrong one is refused and doesn't abort.
  day: u8,
  // It's 0 for the one that starts at midnight, and at most 47.
  half_hour: Int,
}

// Two matrices with the same shape as the readings.
pub data Report {
  // What was decided about the reading that was in each cell.
  verdicts: List<Verdict>,
  // Where the usage that's now in each cell came from.
  flags: List<Flag>,
}

// Why a batch was refused. Of several problems it's the first below, at its first row or column.
pub type Problem =
  // The matrix doesn't have a row for each meter and a column for each slot.
  | wrong_size
  // The meter in this row has digits or max_usage out of range.
  | bad_meter(Int)
  // The slot in this column has a day or a half_hour out of range.
  | bad_slot(Int)

// Replaces each reading with the usage in the half hour that it begins. cells has one row after
// another, a row for each meter and a column for each slot. The last column only closes the half
// hour before it, so it becomes 0.
export fn repair(meters: [Meter], slots: [Slot], edit cells: [Int]) -> Report fails Problem {
  spec size_fits = cells.size == meters.size * slots.size
  spec first_bad_meter =
    meters.find_where(meter => not (1 <= meter.digits <= 18 and meter.max_usage >= 1))
  spec first_bad_slot = slots.find_where(slot => not (slot.day < 4 and 0 <= slot.half_hour < 48))

  claim succeeds == (size_fits and first_bad_meter is none and first_bad_slot is none)
  claim if fails :wrong_size { not size_fits }
  claim if fails :bad_meter(at) { size_fits and first_bad_meter == at }
  claim if fails :bad_slot(at) {
    size_fits and first_bad_meter is none and first_bad_slot == at
  }

  claim if fails { cells == old cells }
  claim if succeeds {
    rows_are_repaired(meters, slots.size, old cells, cells, result)
  }

  width = slots.size
  if meters.size.checked_mul(width) != cells.size { fail :wrong_size }
  if meters.find_where(meter => not meter.is_valid()) is some(at) { fail :bad_meter(at) }
  if slots.find_where(slot => not slot.is_valid()) is some(at) { fail :bad_slot(at) }

  checked_slots = slots.map(slot => slot.checked())

  // If there's no memory for the report, that has to show before any row is overwritten.
  var report = Report { verdicts: [], flags: [] }
  report.verdicts.reserve(cells.size)
  report.flags.reserve(cells.size)

  for at, meter in meters {
    // The rows above are repaired, and the rest are untouched.
    invariant rows_are_repaired(meters[..at], width, old cells, cells, report)
    invariant cells[at * width..] == (old cells)[at * width..]

    start = at * width
    (verdicts, flags) =
      row.repair(meter.register(), checked_slots, edit cells[start..start + width])
    report.verdicts.append(verdicts)
    report.flags.append(flags)
  }

  report
}

fn Slot.is_valid(self) -> Bool {
  @day <= Int(last_day) and HalfHour.of(@half_hour) is not none
}

fn Slot.checked(self) -> calendar.Slot {
  require @is_valid()
  claim Int(result.day) == @day and result.half_hour == @half_hour

  calendar.Slot { day: Day.all[@day], half_hour: @half_hour }
}

spec fn rows_are_repaired(
  meters: [Meter],
  width: Int,
  readings: [Int],
  usage: [Int],
  report: Report,
) -> Bool {
  report.verdicts.size == meters.size * width
    and report.flags.size == meters.size * width
    and every at, meter in meters {
      (start, end) = (at * width, at * width + width)
      meter.is_valid()
        and 0 <= start <= end <= min(readings.size, usage.size)
        and row.is_repaired(
          meter.register(),
          readings[start..end],
          usage[start..end],
          report.verdicts[start..end],
          report.flags[start..end],
        )
    }
}
