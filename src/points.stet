// Positions. Their coordinates are private, and all that other modules can learn is the distance
// between two of them, so no check can depend on where the molecule is or which way it faces.

// Coordinates are exact, in whatever unit the job uses. A step is one in their last place.
pub type Fixed = Decimal(10)
pub type Coordinate = Fixed where -100_000_000 <= it <= 100_000_000

pub type Point { x: Coordinate, y: Coordinate, z: Coordinate }

pub fn Point.new(x: Coordinate, y: Coordinate, z: Coordinate) -> Point { Point { x, y, z } }

// Reads a number such as -1.25, 2e-3 or Fortran's 2.0D-03. Digits past the tenth place are rounded.
pub fn parse_coordinate(word: Str) -> Coordinate? {
  number = word.lower_ascii().replace("d", "e")
  exact = Fixed.read(number)
  Coordinate.of(try (exact else Fixed.from_float(try number.to_float(), :half_even)))
}

// In steps, squared. It's exact, since it has no root to round.
pub fn Point.squared_distance(self, other: Point) -> i128 {
  dx = i128(@x.units - other.x.units)
  dy = i128(@y.units - other.y.units)
  dz = i128(@z.units - other.z.units)
  dx * dx + dy * dy + dz * dz
}

// A rotation or a reflection with rational entries, then a move. These come as close as you like to
// any rigid motion. The matrix has the columns a, b and c, each divided by `scale`.
pub spec data Motion { a: Vector, b: Vector, c: Vector, scale: Int, shift: Vector }
pub spec data Vector { x: Int, y: Int, z: Int }

spec fn dot(u: Vector, v: Vector) -> Int { u.x * v.x + u.y * v.y + u.z * v.z }

pub spec fn is_rigid(m: Motion) -> Bool {
  unit_length = m.scale * m.scale
  m.scale > 0
    and dot(m.a, m.a) == unit_length
    and dot(m.b, m.b) == unit_length
    and dot(m.c, m.c) == unit_length
    and dot(m.a, m.b) == 0
    and dot(m.a, m.c) == 0
    and dot(m.b, m.c) == 0
}

spec fn turned(m: Motion, v: Vector) -> Vector {
  Vector {
    x: m.a.x * v.x + m.b.x * v.y + m.c.x * v.z,
    y: m.a.y * v.x + m.b.y * v.y + m.c.y * v.z,
    z: m.a.z * v.x + m.b.z * v.y + m.c.z * v.z,
  }
}

spec fn scaled(k: Int, v: Vector) -> Vector { Vector { x: k * v.x, y: k * v.y, z: k * v.z } }

spec fn minus(u: Vector, v: Vector) -> Vector {
  Vector { x: u.x - v.x, y: u.y - v.y, z: u.z - v.z }
}

spec fn vector(p: Point) -> Vector { Vector { x: p.x.units, y: p.y.units, z: p.z.units } }

// Whether the motion takes one point to the other.
pub spec fn carries(m: Motion, from: Point, to: Point) -> Bool {
  minus(scaled(m.scale, vector(to)), m.shift) == turned(m, vector(from))
}

// Moving or rotating two points together doesn't change the distance between them.
pub proof fn motion_keeps_distance(m: Motion, p: Point, q: Point, moved_p: Point, moved_q: Point) {
  require is_rigid(m), carries(m, p, moved_p), carries(m, q, moved_q)
  claim moved_p.squared_distance(moved_q) == p.squared_distance(q)

  turning_keeps_length(m, minus(vector(p), vector(q)), minus(vector(moved_p), vector(moved_q)))
}

proof fn turning_keeps_length(m: Motion, v: Vector, w: Vector) {
  require is_rigid(m), scaled(m.scale, w) == turned(m, v)
  claim dot(w, w) == dot(v, v)

  // The matrix's columns are at right angles, so the cross terms vanish and only its scale is left.
  prove dot(turned(m, v), turned(m, v)) == m.scale * m.scale * dot(v, v)

  cancel_square(m.scale, dot(w, w), dot(v, v))
}

proof fn cancel_square(k: Int, a: Int, b: Int) {
  require k > 0, k * k * a == k * k * b
  claim a == b
}
