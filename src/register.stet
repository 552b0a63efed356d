// The arithmetic of a counter that rolls over.

// A reading of 19 digits may not fit in 64 bits.
pub type Digits = Int where 1 <= it <= 18
pub type MaxUsage = Int where it >= 1
type DialSize = Int where 10 <= it <= 1_000_000_000_000_000_000

pub data Meter {
  // How many digits its register has, from 1 to 18, counting any after the decimal point.
  digits: Int,
  // Its maximum load, as the most that the register can gain in half an hour. It's at least 1.
  max_usage: Int,
}

pub fn Meter.is_valid(self) -> Bool {
  Digits.of(@digits) is not none and MaxUsage.of(@max_usage) is not none
}

pub fn Meter.register(self) -> Register {
  require @is_valid()
  claim result.dial_size == 10.power(@digits) and result.max_usage == @max_usage

  Register(@digits, @max_usage)
}

// A counter that shows 0 up to dial_size - 1, and gains at most max_usage in a half hour.
pub data Register { dial_size: DialSize, max_usage: MaxUsage }

pub fn Register.new(digits: Digits, max_usage: MaxUsage) -> Register {
  claim result.dial_size == 10.power(digits) and result.max_usage == max_usage

  Register { dial_size: 10.pow(digits), max_usage }
}

pub fn Register.can_show(self, reading: Int) -> Bool {
  claim result == (0 <= reading <= @dial_size - 1)  // Other claims rely on this meaning.

  0 <= reading < @dial_size
}

// Returns how far the dial turns to get from one reading to another.
pub fn Register.distance(self, from: Int, to: Int) -> Int {
  require @can_show(from), @can_show(to)
  claim 0 <= result < @dial_size
  claim from + result == if to < from { to + @dial_size } else { to }

  if to < from { @dial_size - from + to } else { to - from }
}

// Says whether the meter could carry the load that these two readings imply.
pub fn Register.can_reach(self, from: Int, to: Int, half_hours: Int) -> Bool {
  require @can_show(from), @can_show(to)
  claim result == (@distance(from, to) <= half_hours * @max_usage)

  i128(@distance(from, to)) <= i128(half_hours) * i128(@max_usage)
}
