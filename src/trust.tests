import ./notation { unmarked }

type Usage = Int where 0 <= it <= 12

test "the search agrees with the shortcut for a row that only has gaps" (
  start: u8,
  steps: List<(Usage, Bool)>,
  recorded: Recorded,
) {
  register = Register(2, 12)
  var total = Int(start), readings = List<Int>()
  for (usage, has_arrived) in steps {
    total = (total + usage) % 100
    readings.push(if has_arrived { total } else { -1 })
  }

  expect all_steps_are_possible(register, readings, unmarked(readings.size))
  expect choose_by_search(register, readings, unmarked(readings.size), recorded)
    == steps.map(step => step.1)
}
