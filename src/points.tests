fn steps_in(word: Str) -> Int? { parse_coordinate(word)?.units }

test "a coordinate is read exactly" {
  expect steps_in(each("-0.002", "-.002", "-2e-3", "-2.0D-03")) == -20_000_000
  expect steps_in("+99999999.0000000001") == 999_999_990_000_000_001
}

test "digits past the tenth place are rounded" {
  expect steps_in("0.757160000071234") == 7_571_600_001
  expect steps_in("-6.123233995736766e-17") == 0
}

test "what isn't a number in range is refused" {
  expect steps_in(each("", "x", "1,5", "nan", "inf", "1e999", "100000000.1", "-1e9")) is none
}

test "distances are exact, even across the whole range" {
  expect Point(1, 2, 3).squared_distance(Point(1.0000000001, 2.0000000002, 2.9999999998)) == 9

  side = i128(2_000_000_000_000_000_000)
  low = Point(-100_000_000, -100_000_000, -100_000_000)
  expect low.squared_distance(Point(100_000_000, 100_000_000, 100_000_000)) == 3 * side * side
}
