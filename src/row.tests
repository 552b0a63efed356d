import ./notation { repaired, repaired_list, slot_at }

test "clean readings become their differences, across a rollover" {
  row = repaired("9970 9990 15 15")
  expect row.bill() == "20 25 0"
  expect row.judged() == "normal*2 rollover normal"
}

test "the ends are projected, even from a gap alone" {
  row = repaired("- 100 - 140 -")
  expect row.usage == [20, 20, 20, 20, 0]
  expect row.flags == [:projected, :spread, :spread, :projected, :closing]
}

test "with fewer than two readings, nothing is known" {
  row = repaired(each("- - -", "- 500 -"))
  expect row.usage == [0, 0, 0] and row.flags == [:unknown, :unknown, :closing]
  expect repaired("500").flags == [:closing]
  expect repaired("").flags == []
}

test "a lost Friday to Sunday is rebuilt exactly from a household that keeps its habits" {
  habits = List.filled_by(3 * 7 * 48, column => {
    slot = slot_at(column)
    (slot.half_hour * (Int(slot.day) + 1) * 7) % 40
  })

  var readings: List<Int> = [1234]
  for at, amount in habits { readings.push((readings[at] + amount) % 10_000) }
  readings[11 * 48 + 1..14 * 48].fill(-1)

  row = repaired_list(readings)
  expect row.usage == habits + [0]
  expect row.flags.count(flag => flag is :spread) == 3 * 48
}
