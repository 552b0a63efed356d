// Repairs a row whose meter was exchanged. Each of its meters is treated as a row of its own, from
// its first reading to its final one, and they only share the household's usual day.

import ./calendar { Slot }
import ./pattern { Pattern }
import ./register { Meter, Register }
import ./row { Flag }
import ./verdict { Recorded, Verdict, no_reading }

// The fitter's record of a meter exchange.
pub data Exchange {
  row: Int,
  // The half hours before this column are the old meter's, and those from it on are the new one's.
  column: Int,
  // The old meter's reading at that column, or no_reading, as it should be if it was found stopped.
  final_reading: Int,
  // The new meter's reading at that column, or no_reading.
  first_reading: Int,
  // It has to count in the same unit as the old one.
  new_meter: Meter,
}

// What was decided about a record's two readings.
pub data ExchangeVerdicts { final_reading: Verdict, first_reading: Verdict }

// Says that these could be the exchanges of one row.
pub spec fn are_valid_for_row(exchanges: [Exchange], width: Int) -> Bool {
  every at, exchange in exchanges {
    0 <= exchange.column < width
      and exchange.new_meter.is_valid()
      and every before in 0..at { exchanges[before].column < exchange.column }
  }
}

// The columns in which one meter was in place. A reading is none if no exchange is at that end.
data Stint { register: Register, from: Size, to: Size, first_reading: Int?, final_reading: Int? }
  where from <= to and (from < to or first_reading is none)

// Returns the stint that follows the first `at` exchanges.
fn stint_at(given: Register, exchanges: [Exchange], width: Size, at: Int) -> Stint {
  proved require are_valid_for_row(exchanges, width), 0 <= at <= exchanges.size

  // Other claims rely on this meaning.
  claim if at == 0 {
    result.register == given and result.from == 0 and result.first_reading is none
  } else {
    Exchange { column, first_reading, new_meter, .. } = exchanges[at - 1]
    result.register == new_meter.register()
      and result.from == column
      and result.first_reading == first_reading
  }

  claim if at == exchanges.size {
    result.to == width and result.final_reading is none
  } else {
    result.to == exchanges[at].column and result.final_reading == exchanges[at].final_reading
  }

  fitting = exchanges.get(at - 1)
  removal = exchanges.get(at)
  Stint {
    register: if fitting is some(exchange) { exchange.new_meter.register() } else { given },
    from: fitting?.column else 0,
    to: removal?.column else width,
    first_reading: fitting?.first_reading,
    final_reading: removal?.final_reading,
  }
}

// Says that the stints follow one another across the row, with an exchange between each two.
spec fn lie_end_to_end(stints: [Stint], width: Int) -> Bool {
  stints.size > 0 and every at, stint in stints {
    (stint.first_reading is none) == (at == 0)
      and (stint.final_reading is none) == (at == stints.size - 1)
      and stint.from == (if at == 0 { 0 } else { stints[at - 1].to })
      and (if stint.final_reading is none { stint.to == width } else { stint.to < width })
      and every before in 0..at { stints[before].to <= stint.from }
  }
}

fn Stint.recorded(self) -> Recorded {
  claim result.first != (@first_reading is none) and result.final != (@final_reading is none)

  Recorded { first: @first_reading is not none, final: @final_reading is not none }
}

// Returns the meter's readings, with the recorded ones in place of the exchanges' cells.
fn Stint.readings(self, cells: [Int]) -> List<Int> {
  require @to <= cells.size
  claim result == with_ends(cells[@from..@to], @first_reading, @final_reading)

  var readings = copy cells[@from..@to]
  if @first_reading is some(first) { readings[0] = first }
  if @final_reading is some(final) { readings.push(final) }
  readings
}

// Returns the part of a row's slots or marks that goes with the meter's readings.
fn Stint.part_of<T>(self, items: [T]) -> [T] {
  proved require @end() <= items.size

  if @final_reading is none { items[@from..@to] } else { items[@from..=@to] }
}

// Returns the column after the meter's last reading. A final reading is in the next stint's first
// column.
spec fn Stint.end(self) -> Int {
  if @final_reading is none { @to } else { @to + 1 }
}

// Puts first in place of the first item, and final after the last.
spec fn with_ends<T: Exact>(items: [T], first: T?, final: T?) -> [T] {
  begun = if first is some(item) and items.size > 0 { items.with_item_at(0, item) } else { items }
  if final is some(item) { begun + [item] } else { begun }
}

// Reads back the verdicts of the meter that follows the first `at` exchanges.
spec fn Stint.verdicts(
  self,
  at: Int,
  verdicts: [Verdict],
  record_verdicts: [ExchangeVerdicts],
) -> [Verdict] {
  require @to <= verdicts.size

  with_ends(
    verdicts[@from..@to],
    record_verdicts.get(at - 1)?.first_reading,
    record_verdicts.get(at)?.final_reading,
  )
}

// Says that a row's usage in this stint is what's promised of one meter's, given its verdicts.
spec fn Stint.is_converted(
  self,
  readings: [Int],
  marks: [u8],
  own_verdicts: [Verdict],
  row_has_evidence: Bool,
  usage: [Int],
  flags: [Flag],
) -> Bool {
  is_removed = @final_reading is not none
  @to <= min(readings.size, min(usage.size, flags.size))
    and @end() <= marks.size
    and row.is_converted(
      @register,
      with_ends(readings[@from..@to], @first_reading, @final_reading),
      marks[@from..@end()],
      @recorded(),
      own_verdicts,
      row_has_evidence,
      if is_removed { usage[@from..@to] + [0] } else { usage[@from..@to] },
      if is_removed { flags[@from..@to] + [Flag.closing] } else { flags[@from..@to] },
    )
}

spec fn Stint.is_assessed(self, readings: [Int], marks: [u8], own_verdicts: [Verdict]) -> Bool {
  @to <= readings.size
    and @end() <= marks.size
    and row.is_assessed(
      @register,
      with_ends(readings[@from..@to], @first_reading, @final_reading),
      marks[@from..@end()],
      @recorded(),
      own_verdicts,
    )
}

// All that NOTES.md promises of one row.
pub spec fn is_repaired(
  given: Register,
  exchanges: [Exchange],
  readings: [Int],
  marks: [u8],
  usage: [Int],
  verdicts: [Verdict],
  flags: [Flag],
  record_verdicts: [ExchangeVerdicts],
) -> Bool {
  if exchanges.is_empty() {
    return row.is_repaired(given, readings, marks, usage, verdicts, flags)
  }

  width = readings.size
  if not (are_valid_for_row(exchanges, width)
      and width <= Size.largest()
      and verdicts.size == width) {
    return false
  }

  row_has_evidence = any at in 0..=exchanges.size {
    own = stint_at(given, exchanges, width, at).verdicts(at, verdicts, record_verdicts)
    row.has_evidence(own, own.size)
  }

  every exchange in exchanges {
    verdicts[exchange.column]
      == if readings[exchange.column] == no_reading { :missing } else { :superseded }
  }
    and every at in 0..=exchanges.size {
      stint = stint_at(given, exchanges, width, at)
      own = stint.verdicts(at, verdicts, record_verdicts)
      stint.is_assessed(readings, marks, own)
        and stint.is_converted(readings, marks, own, row_has_evidence, usage, flags)
    }
}

// Replaces each reading with the usage in the half hour that it begins.
pub fn repair(
  given: Register,
  exchanges: [Exchange],
  slots: [Slot],
  marks: [u8],
  edit cells: [Int],
) -> (List<Verdict>, List<Flag>, List<ExchangeVerdicts>) {
  require cells.size == slots.size, marks.size == slots.size
  proved require are_valid_for_row(exchanges, cells.size)
  claim result.0.size == cells.size
    and result.1.size == cells.size
    and result.2.size == exchanges.size
  claim is_repaired(given, exchanges, old cells, marks, cells, result.0, result.1, result.2)

  // Most rows have one meter, whose readings needn't be copied.
  if exchanges.is_empty() {
    (verdicts, flags) = row.repair(given, slots, marks, edit cells)
    return (verdicts, flags, [])
  }

  stints = List.filled_by(exchanges.size + 1, at => stint_at(given, exchanges, slots.size, at))
  (by_meter, pattern) = assess(stints, slots, marks, cells)
  verdicts = cell_verdicts(stints, by_meter, cells)
  flags = convert(stints, slots, marks, by_meter, pattern, edit cells)
  record_verdicts = exchange_verdicts(by_meter)
  prove every at, stint in stints {
    stint.verdicts(at, verdicts, record_verdicts) == by_meter[at]
  }

  (verdicts, flags, record_verdicts)
}

spec fn are_assessed(
  stints: [Stint],
  readings: [Int],
  marks: [u8],
  by_meter: [List<Verdict>],
) -> Bool {
  by_meter.size == stints.size
    and every at, stint in stints { stint.is_assessed(readings, marks, by_meter[at]) }
}

spec fn have_evidence(by_meter: [List<Verdict>]) -> Bool {
  any verdicts in by_meter { row.has_evidence(verdicts, verdicts.size) }
}

// Returns the verdicts of each meter's readings, and the usual day that they all teach.
fn assess(
  stints: [Stint],
  slots: [Slot],
  marks: [u8],
  cells: [Int],
) -> (List<List<Verdict>>, Pattern) {
  proved require lie_end_to_end(stints, cells.size),
    cells.size == slots.size,
    marks.size == slots.size
  claim are_assessed(stints, cells, marks, result.0)
  claim result.1.is_empty() == not have_evidence(result.0)

  var by_meter = List<List<Verdict>>(), pattern = Pattern()
  for at, stint in stints {
    invariant at == stints.size or pattern.half_hours_seen() <= stints[at].from

    readings = stint.readings(cells)
    verdicts = row.assess(stint.register, readings, stint.part_of(marks), stint.recorded())
    row.learn(stint.register, stint.part_of(slots), readings, verdicts, edit pattern)
    by_meter.push(verdicts)
  }

  (by_meter, pattern)
}

// Says that this stint's cells have its meter's verdicts, apart from the exchange's own cell.
spec fn Stint.is_reported(
  self,
  own_verdicts: [Verdict],
  readings: [Int],
  verdicts: [Verdict],
) -> Bool {
  @to <= min(readings.size, verdicts.size)
    and @to - @from <= own_verdicts.size
    and every column in @from..@to {
      if column == @from and @first_reading is not none {
        verdicts[column] == if readings[column] == no_reading { :missing } else { :superseded }
      } else {
        verdicts[column] == own_verdicts[column - @from]
      }
    }
}

fn cell_verdicts(stints: [Stint], by_meter: [List<Verdict>], cells: [Int]) -> List<Verdict> {
  proved require lie_end_to_end(stints, cells.size), by_meter.size == stints.size
  proved require every at, stint in stints { stint.to - stint.from <= by_meter[at].size }
  claim result.size == cells.size
  claim every at, stint in stints { stint.is_reported(by_meter[at], cells, result) }

  var verdicts = List<Verdict>()
  for at, stint in stints {
    invariant verdicts.size == if at == 0 { 0 } else { stints[at - 1].to }

    // A meter's verdicts never overwrite an earlier one's.
    invariant every done in 0..at { stints[done].is_reported(by_meter[done], cells, verdicts) }

    verdicts.extend(by_meter[at][..stint.to - stint.from])
    if at > 0 {
      verdicts[stint.from] = if cells[stint.from] == no_reading { :missing } else { :superseded }
    }
  }

  verdicts
}

fn exchange_verdicts(by_meter: [List<Verdict>]) -> List<ExchangeVerdicts> {
  proved require by_meter.size > 0, every verdicts in by_meter { verdicts.size > 0 }

  List.filled_by(by_meter.size - 1, at => {
    removed = by_meter[at]
    ExchangeVerdicts {
      final_reading: removed[removed.size - 1],
      first_reading: by_meter[at + 1][0],
    }
  })
}

fn convert(
  stints: [Stint],
  slots: [Slot],
  marks: [u8],
  by_meter: [List<Verdict>],
  pattern: Pattern,
  edit cells: [Int],
) -> List<Flag> {
  spec row_has_evidence = have_evidence(by_meter)

  proved require lie_end_to_end(stints, cells.size),
    cells.size == slots.size,
    marks.size == slots.size
  proved require are_assessed(stints, cells, marks, by_meter),
    pattern.is_empty() == not row_has_evidence
  claim result.size == cells.size
  claim every at, stint in stints {
    stint.is_converted(old cells, marks, by_meter[at], row_has_evidence, cells, result)
  }

  var flags = List<Flag>()
  for at, stint in stints {
    // The earlier meters' cells hold usage, and the rest still hold readings.
    invariant flags.size == if at == 0 { 0 } else { stints[at - 1].to }
    invariant cells[flags.size..] == (old cells)[flags.size..]
    invariant every done in 0..at {
      stints[done].is_converted(old cells, marks, by_meter[done], row_has_evidence, cells, flags)
    }

    prove cells[stint.from..stint.to] == (old cells)[stint.from..stint.to]
    var usage = stint.readings(cells)
    own_slots = stint.part_of(slots)
    own_marks = stint.part_of(marks)
    own_flags = row.convert(stint.register, own_slots, own_marks, by_meter[at], pattern, edit usage)

    // This leaves out a final reading's closing 0, since that half hour is the next meter's.
    size = stint.to - stint.from
    cells[stint.from..stint.to].copy_from(usage[..size])
    flags.extend(own_flags[..size])

    prove if stint.final_reading is none {
      cells[stint.from..stint.to] == usage and flags[stint.from..stint.to] == own_flags
    } else {
      cells[stint.from..stint.to] + [0] == usage
        and flags[stint.from..stint.to] + [Flag.closing] == own_flags
    }

    prove row.is_converted(
      stint.register,
      with_ends((old cells)[stint.from..stint.to], stint.first_reading, stint.final_reading),
      own_marks,
      stint.recorded(),
      by_meter[at],
      row_has_evidence,
      usage,
      own_flags,
    )
  }

  flags
}
