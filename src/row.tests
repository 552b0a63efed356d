import ./notation { repaired, repaired_list, slot_at }

test "clean readings become their differences, across a rollover" {
  row = repaired("9970 9990 15 15")
  expect row.bill() == "20 25 0"
  expect row.judged() == "normal*2 rollover normal"
}

test "the ends are projected, even from a gap alone" {
  row = repaired("- 100 - 140 -")
  expect row.usage == [20, 20, 20, 20, 0]
  expect row.flags == [:projected, :spread, :spread, :projected, :closing]
}

test "with fewer than two readings, nothing is known" {
  row = repaired(each("- - -", "- 500 -"))
  expect row.usage == [0, 0, 0] and row.flags == [:unknown, :unknown, :closing]
  expect repaired("500").flags == [:closing]
  expect repaired("").flags == []
}

test "a lost Friday to Sunday is rebuilt exactly from a household that keeps its habits" {
  habits = List.filled_by(3 * 7 * 48, column => {
    slot = slot_at(column)
    (slot.half_hour * (Int(slot.day) + 1) * 7) % 40
  })

  var readings: List<Int> = [1234]
  for at, amount in habits { readings.push((readings[at] + amount) % 10_000) }
  readings[11 * 48 + 1..14 * 48].fill(-1)

  row = repaired_list(readings)
  expect row.usage == habits + [0]
  expect row.flags.count(flag => flag is :spread) == 3 * 48
}

test "a meter that comes back from a power cut reset is charged nothing for the cut" {
  line = "5000 5020 5040 -*143 0 20 40"
  row = repaired(line, cut: "2..145")
  expect row.bill() == "20 20 {"0p ".repeat(144)}20 20" and row.columns(:reset) == [146]

  unmarked = repaired(line)
  expect unmarked.usage.sum() == 5040 and unmarked.columns(:rollover) == [146]
}

test "a reading that's a little low after a power cut isn't a turn of the dial" {
  row = repaired("5000 5020 5040 -*143 5039 5059 5079", cut: "2..145")
  expect row.usage.sum() == 79 and row.usage[2..146].sum() == 0
  expect row.columns(:rejected).size == 1 and not row.verdicts.has(:rollover)
}

test "a drop has only its unmarked half hours, or one if all are marked" {
  line = "9560 9580 9600 - - - - 0 20 40"
  enough = repaired(line, cut: "2")
  expect enough.bill() == "20 20 0s 100s 100s 100s 100s 20 20" and enough.columns(:rollover) == [7]

  too_few = repaired(line, cut: "2 3")
  expect too_few.bill() == "20 20 0p 0p 20p 20p 20p 20 20" and too_few.columns(:reset) == [7]

  all_marked = repaired("9940 9960 9980 - 20 40 60", cut: "2 3")
  expect all_marked.bill() == "20 20 20s 20s 20 20" and all_marked.columns(:rollover) == [4]
}

test "a rise has all of its half hours, marked or not" {
  expect repaired("100 - 250", cut: "0").bill() == "50s 100s"
  expect repaired("100 - 250", cut: "0 1").bill() == "75s 75s"
}

test "a drop that a power cut leaves no time for gets a row's nines rejected" {
  row = repaired("9979 9999 19..59+20 -*143 0 20 40", cut: "4..147")
  expect row.verdicts[1] is :rejected
}
