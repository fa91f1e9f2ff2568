// The units that coordinates may be written in, and the lengths that distances stand for in each.
//
// Lengths are judged to the nearest thousandth of an angstrom. Limits are whole thousandths, so a
// length that's typed exactly at one stays on its side when a rotation rounds the coordinates.
import decimal
import ./points { Point }

// `steps` is how many steps of a coordinate make a thousandth of an angstrom.
pub table Unit | steps: Int {
  angstrom     | 10_000_000
  bohr         | 18_897_261
  nm           | 1_000_000
  pm           | 1_000_000_000
}

// In thousandths of an angstrom.
pub type Length = Int where 0 <= it <= 1_000_000_000
type Limit = Length where it <= 1_000_000

// Whether a squared distance in this unit is this length, to the nearest thousandth of an angstrom.
// Distances are in half steps.
pub spec fn rounds_to(squared_distance: Int, unit: Unit, length: Int) -> Bool {
  length >= 0
    and squared_distance < square((2 * length + 1) * unit.steps)
    and (length == 0 or squared_distance >= square((2 * length - 1) * unit.steps))
}

spec fn square(n: Int) -> Int { n * n }

// The length that a squared distance rounds to.
pub spec fn length_of(squared_distance: Int, unit: Unit) -> Int {
  opaque

  decreases squared_distance
  claim rounds_to(squared_distance, unit, result)

  if squared_distance <= 0 { return 0 }
  shorter = length_of(squared_distance - 1, unit)
  if rounds_to(squared_distance, unit, shorter) { shorter } else { shorter + 1 }
}

// Whether the distance between two points in this unit rounds to at most this length.
pub fn Unit.is_within(self, p: Point, q: Point, limit: Limit) -> Bool {
  claim result == (length_of(points.squared_distance(p, q), self) <= limit)

  p.is_closer_than(q, (2 * limit + 1) * @steps)
}

// For messages about atoms that are near each other. Verdicts use `is_within`, which needs no root.
pub fn Unit.length(self, p: Point, q: Point) -> Length {
  claim result == length_of(points.squared_distance(p, q), self)

  squared = p.measure(q)
  twice = Int(squared / (@steps * @steps)).isqrt()
  proof root_gives_length(squared, self, twice)
  (twice + 1) / 2
}

pub fn in_angstroms(length: Length) -> Text { "{decimal.text(length, 3)} Å" }

proof fn root_gives_length(squared: Int, unit: Unit, twice: Int) {
  require twice >= 0, square(twice * unit.steps) <= squared < square((twice + 1) * unit.steps)
  claim length_of(squared, unit) == (twice + 1) / 2
}
