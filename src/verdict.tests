fn judged(readings: [Int], trusted: [Bool], recorded: Recorded = Recorded {}) -> List<Verdict> {
  judge(Register(4, 100), readings, List.filled(readings.size, u8(0)), trusted, recorded)
}

test "a drop is a rollover up to the maximum load, and a reset beyond it" {
  expect judged([9950, 50], [true; 2]) == [:normal, :rollover]
  expect judged([9950, 51], [true; 2]) == [:normal, :reset]
  expect judged([9950, -1, 150], [true; 3]) == [:normal, :missing, :rollover]
}

test "an impossible rise is a reset too" {
  expect judged([0, 0, 100, 201], [true; 4]) == [:normal, :normal, :normal, :reset]
}

test "the first reading of a stopped meter's standstill keeps its verdict" {
  expect judged([9990, 5, 5, 3000, 3000, 40], [true; 6])
    == [:normal, :rollover, :stopped, :reset, :stopped, :reset]
}

test "a drop is judged from a standstill's last repeat" {
  expect judged([9950, 9950, 9950, 50], [true; 4]) == [:normal, :normal, :normal, :rollover]
  expect judged([9950, 9950, 9950, 51], [true; 4]) == [:normal, :stopped, :stopped, :reset]
}

test "only a reading that didn't arrive is missing" {
  expect judged([-1, -2, 10_000, 7, 8], [true, true, true, false, true])
    == [:missing, :rejected, :rejected, :rejected, :normal]
}

test "an exchange ends a standstill as a reset does, unless its final reading confirms it" {
  removed = Recorded { final: true }
  expect judged([40, 50, 50, -1, 50, 50], [true; 6], removed)
    == [:normal, :normal, :normal, :missing, :normal, :normal]
  expect judged([40, 50, 50, -1, 50, -1], [true; 6], removed)
    == [:normal, :normal, :stopped, :missing, :stopped, :missing]
  expect judged([40, 40, 50, 12_345], [true; 4], removed) == [:normal, :normal, :normal, :rejected]
}
