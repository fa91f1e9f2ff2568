// The units that coordinates may be written in, and the lengths that distances stand for in each.
//
// Lengths are judged to the nearest thousandth of an angstrom. Limits are whole thousandths, so a
// length that's typed exactly at one stays on its side when a rotation rounds the coordinates.
import decimal

// `steps` is how many steps of a coordinate make a thousandth of an angstrom.
pub table Unit | steps: Int {
  angstrom     | 10_000_000
  bohr         | 18_897_261
  nm           | 1_000_000
  pm           | 1_000_000_000
}

// In thousandths of an angstrom.
pub type Length = Int where 0 <= it <= 1_000_000_000

// Whether a squared distance in this unit is this length, to the nearest thousandth of an angstrom.
pub spec fn rounds_to(squared_distance: Int, unit: Unit, length: Int) -> Bool {
  length >= 0
    and 4 * squared_distance < square((2 * length + 1) * unit.steps)
    and (length == 0 or 4 * squared_distance >= square((2 * length - 1) * unit.steps))
}

spec fn square(n: Int) -> Int { n * n }

// Whether a squared distance in this unit rounds to at most this length.
pub fn Unit.is_within(self, squared_distance: i128, limit: Length) -> Bool {
  claim every length: Int {
    if rounds_to(squared_distance, self, length) { result == (length <= limit) }
  }

  twice_edge = i128((2 * limit + 1) * @steps)
  4 * squared_distance < twice_edge * twice_edge
}

// For messages about atoms that are near each other. Verdicts use `is_within`, which needs no root.
pub fn Unit.length(self, squared_distance: i128) -> Length {
  twice = Int(4 * squared_distance / (@steps * @steps)).isqrt()
  (twice + 1) / 2
}

pub fn in_angstroms(length: Length) -> Text { "{decimal.text(length, 3)} Å" }

test "a length is converted and rounded" {
  one = i128(10_000_000_000)
  expect Unit.all.map(unit => in_angstroms(unit.length(one * one)))
    == ["1.000 Å", "0.529 Å", "10.000 Å", "0.010 Å"]
  expect Unit.angstrom.length(5_000_000 * 5_000_000 - 1) == 0
  expect Unit.angstrom.length(5_000_000 * 5_000_000) == 1
}

test "messages and verdicts agree on a length" (unit: Unit, halves: u16, limit: u16) {
  edge = i128(halves) * unit.steps / 2
  squared = (edge * edge + each(-1, 0, 1)).abs()
  expect unit.is_within(squared, limit) == (unit.length(squared) <= limit)
  expect unit.is_within(squared, unit.length(squared))
}
