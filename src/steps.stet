// The steps that a register can take from one run to another.

import ./register { Register }
import ./runs { Run }

// This is can_step for runs, which may be too far apart to count the marks between them each time.
pub fn can_follow(register: Register, from: Run, to: Run) -> Bool {
  proved require from.is_on(register), to.is_on(register)

  unmarked = to.unmarked_to_first - from.unmarked_to_last
  half_hours = if to.value < from.value { max(unmarked, 1) } else { to.first - from.last }
  register.can_reach(from.value, to.value, half_hours)
}

// Says whether there's time for a rise, counting from when the earlier value first appeared.
pub fn can_rise(register: Register, from: Run, to: Run) -> Bool {
  proved require from.is_on(register), to.is_on(register)

  to.value >= from.value and register.can_reach(from.value, to.value, to.first - from.first)
}

pub fn is_between(register: Register, from: Run, middle: Run, to: Run) -> Bool {
  proved require from.is_on(register), middle.is_on(register), to.is_on(register)

  0 < register.distance(from.value, middle.value) <= register.distance(from.value, to.value)
}

pub fn is_on_way(register: Register, from: Run, middle: Run, to: Run) -> Bool {
  proved require from.is_on(register), middle.is_on(register), to.is_on(register)

  middle.value == from.value or is_between(register, from, middle, to)
}

// Says whether a register moved further than it can in one half hour.
pub fn is_jump(register: Register, from: Run, to: Run) -> Bool {
  proved require from.is_on(register), to.is_on(register)

  not register.can_reach(from.value, to.value, 1)
}

pub fn is_reset(register: Register, from: Run, to: Run) -> Bool {
  proved require from.is_on(register), to.is_on(register)

  not can_follow(register, from, to) and not can_rise(register, from, to)
}
