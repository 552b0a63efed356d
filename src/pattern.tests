fn noon(day: Day) -> Slot { Slot { day, half_hour: 24 } }

const midnight = Slot { day: :weekday, half_hour: 0 }

fn Pattern.projected(self, slots: [Slot]) -> List<Int> {
  var usage = List.filled(slots.size, -1)
  @project(slots, 100, edit usage)
  usage
}

test "each kind of day has its own mean" {
  var pattern = Pattern()
  pattern.observe([noon(:weekday)], 10)
  pattern.observe([noon(:weekday)], 20)
  pattern.observe([noon(:saturday)], 60)
  pattern.observe([noon(:sunday)], 80)
  expect pattern.projected([noon(:weekday), noon(:saturday), noon(:sunday)]) == [15, 60, 80]

  // No holiday has been seen, so it's taken to be like the other days off.
  expect pattern.projected([noon(:holiday)]) == [70]
}

test "with no similar day it uses any day, and then the mean of everything, gaps included" {
  var pattern = Pattern()
  pattern.observe([noon(:sunday)], 80)
  pattern.observe([midnight, midnight], 10)
  expect pattern.projected([noon(:weekday), midnight]) == [80, 30]
}

test "a mean below one unit isn't rounded away" {
  var pattern = Pattern()
  for energy in [0, 0, 1, 0] { pattern.observe([midnight], energy) }
  expect pattern.projected([midnight; 48]).sum() == 12
}

test "weights follow the means, and an idle half hour has the least" {
  var pattern = Pattern()
  pattern.observe([midnight], 0)
  pattern.observe([noon(:weekday)], 20)
  pattern.observe([noon(:sunday)], 80)
  expect pattern.weights([midnight, noon(:weekday), noon(:sunday)])
    == [1, peak_weight / 4, peak_weight]
  expect pattern.weights([midnight, midnight]) == [1, 1]
}

test "a projection is cut to the maximum, and the excess goes nowhere" {
  var pattern = Pattern()
  pattern.observe([noon(:weekday)], 500)
  pattern.observe([midnight], 30)
  expect pattern.projected([noon(:weekday), midnight]) == [100, 30]
}
