test "distance goes forward around the dial" {
  register = Register(4, 100)
  expect register.distance(20, 50) == 30
  expect register.distance(50, 50) == 0
  expect register.distance(9999, 0) == 1
  expect register.distance(50, 49) == 9999
}

test "a load of exactly the maximum is possible, and one more isn't" {
  register = Register(4, 100)
  expect register.can_reach(9950, 50, 1) and not register.can_reach(9950, 51, 1)
  expect register.can_reach(0, 300, 3) and not register.can_reach(0, 301, 3)
}

test "the largest register doesn't overflow" {
  register = Register(18, Int.max_value())
  expect register.can_show(999_999_999_999_999_999)
  expect not register.can_show(1_000_000_000_000_000_000)
  expect register.can_reach(1, 0, Int.max_value())
}
