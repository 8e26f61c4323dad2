test middle_between {
  0, 1                                 => 1
  0b1000, 0b1011                       => 0b1010
  7, 8                                 => 8
  -8, -5                               => -6
  -2, -1                               => -1
  -1, 0                                => 0
  Int.min_value(), Int.max_value()     => 0
  Int.max_value() - 1, Int.max_value() => Int.max_value()
}

test around {
  0b1010, 0b1010 => 0b1010
  0b1001, 0b1100 => 0b1100
  0b1100, 0b1001 => 0b1100
  0b1001, 0b1111 => 0b1100
  -1, 1          => 0
  0, 16          => 0
}

expect middle_between(Int.min_value(), Int.min_value() + 1) == Int.min_value() + 1
expect (low(0b1010), high(0b1010)) == (0b1000, 0b1011)
expect (low(-6), high(-6)) == (-8, -5)
expect (low(0), high(0)) == (Int.min_value(), Int.max_value())

test "two keys fall in opposite halves of the span between them" (a: Int, b: Int) {
  if a == b { return }
  (lesser, greater) = (min(a, b), max(a, b))
  middle = middle_between(lesser, greater)
  expect low(middle) <= lesser < middle <= greater <= high(middle)
  expect has(middle, lesser) and has(middle, greater)
  expect i128(middle) - low(middle) == i128(high(middle)) - middle + 1
}
