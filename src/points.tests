import ./samples { point }

fn grains_in(word: Str) -> Text { parse_coordinate(word).grains().decimal() }
fn with_zeros(digits: Str, count: Size) -> Text { digits + "0".repeat(count) }

test "a coordinate is read exactly" {
  expect grains_in(each("-0.002", "-.002", "-2e-3", "-2.0D-03")) == with_zeros("-2", 397)
  expect grains_in("+99999999.0000000001") == with_zeros("999999990000000001", 390)
  expect grains_in(each("0", "-0.0", "0e-999", "0e999")) == "0"
}

test "digits past the tenth place are kept" {
  expect grains_in("0.757160000071234") == with_zeros("757160000071234", 385)
  expect grains_in("-6.123233995736766e-17") == with_zeros("-6123233995736766", 368)
  expect grains_in("-99999999.99999999999") == with_zeros("-9999999999999999999", 389)
  expect grains_in("4.9406564584124654E-324") == with_zeros("49406564584124654", 60)
  expect grains_in(each("1e-400", with_zeros("1.", 9000) + "e-400")) == "1"
}

// The proofs start from coordinates as they were read, so this is what ties them to the file.
test "any number reads back as it was written" (count: Int, exponent: u16) {
  places = each(11 + Int(exponent) % 20, 11 + Int(exponent) % 390)
  digits = "{i128(count).abs()}".pad_start(places + 1, '0')
  (whole, fraction) = (digits[..digits.size - places], digits[digits.size - places..])
  sign = if count < 0 { "-" } else { "" }
  word = each("{count}e-{places}", "{count}000D-{places + 3}", "{sign}{whole}.{fraction}")
  expect grains_in(word) == if count == 0 { "0" } else { with_zeros("{count}", 400 - places) }
}

test "the ends of the range are allowed, and so is what's just inside them" {
  sign = each("", "-")
  expect grains_in(sign + each("1e8", "100000000.000000000000")) == with_zeros("{sign}1", 408)
  expect grains_in("{sign}99999999.{"9".repeat(400)}") == sign + "9".repeat(408)
}

test "what isn't a number in range is refused" {
  expect parse_coordinate(
    each("", "x", "1,5", "nan", "inf", "1e999", "100000000.1", "-1e9")
  ) fails :not_a_number_in_range
  expect parse_coordinate(
    each("", "-") + each("100000000.00000000001", "1e99999999999999999999")
  ) fails :not_a_number_in_range
}

test "a digit that can't be kept is refused, and not rounded" {
  expect parse_coordinate(
    each("1e-401", "1e-99999999999999999999", "0." + "1".repeat(9000))
  ) fails :too_many_places
}

test "distances are exact, even across the whole range" {
  expect point("1", "2", "3").measure(point("1.0000000001", "2.0000000002", "2.9999999998"))
    == 4 * 9

  side = i128(2_000_000_000_000_000_000)
  expect point("-1e8", "-1e8", "-1e8").measure(point("1e8", "1e8", "1e8")) == 4 * 3 * side * side
}
