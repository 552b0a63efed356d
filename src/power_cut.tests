fn weekdays(count: Size) -> List<Slot> {
  List.filled_by(count, column => Slot { day: :weekday, half_hour: column % 48 })
}

// Spreads energy over half hours that usually take these amounts, with a maximum of 100.
fn gap(marks: [u8], energy: Int, usual: [Int]) -> List<Int> {
  slots = weekdays(usual.size)
  var pattern = Pattern(), usage = List.filled(usual.size, -1)
  for at, amount in usual { pattern.observe([slots[at]], amount) }
  spread_around(marks, energy, pattern, slots, 100, edit usage)
  usage
}

test "a gap's energy goes to its unmarked half hours, by the usual day" {
  usual = [10, 40, 30, 20]
  expect gap([0, 0, 0, 0], 100, usual) == usual
  expect gap([0, 1, 0, 255], 100, usual) == [25, 0, 75, 0]
  expect gap([0, 1, 0, 1], 180, usual) == [80, 0, 100, 0]
}

test "the marked half hours share just what the others can't hold" {
  usual = [10, 40, 30, 20]
  expect gap([0, 1, 0, 1], 200, usual) == [100, 0, 100, 0]
  expect gap([0, 1, 0, 1], 201, usual) == [100, 1, 100, 0]
  expect gap([0, 1, 0, 1], 260, usual) == [100, 40, 100, 20]
  expect gap([0, 1, 0, 1], 400, usual) == [100, 100, 100, 100]
  expect gap([1, 1, 1, 1], 100, usual) == usual
  expect gap([1, 1, 1, 1], 0, usual) == [0, 0, 0, 0]
}

test "a marked half hour's usual usage doesn't sway the other shares, however large it is" {
  expect gap([0, 1, 0], 80, [1, Int.max_value(), 3]) == [20, 0, 60]
  expect gap([0, 1, 0], 80, [0, 50, 0]) == [40, 0, 40]
}

test "a projection is dropped from a marked half hour, and the others keep their rounding" {
  var pattern = Pattern(), usage = List.filled(4, -1)
  pattern.observe(weekdays(2), 5)
  project_around([0, 0, 0, 0], pattern, weekdays(4), 100, edit usage)
  expect usage == [3, 2, 3, 2]
  project_around([1, 0, 0, 0], pattern, weekdays(4), 100, edit usage)
  expect usage == [0, 2, 3, 2]
}
