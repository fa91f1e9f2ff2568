// Positions. Their coordinates are private, and all that other modules can learn is the distance
// between two of them, so no check can depend on where the molecule is or which way it faces.
part proofs/points

import big { Integer }
import decimal

// Coordinates are exact, in whatever unit the job uses, since rounding two of them could change
// their distance. A step is one in the tenth decimal place, and a grain is one in the last place
// that's allowed. That's far enough for any float that's printed with 17 digits, down to 5e-324.
const step_places = 10
pub const max_places = 400
const grains_per_step: Integer = Integer.from_int(10).pow(max_places - step_places)

// This keeps the constant's digits out of the proofs.
spec fn step_size() -> Int {
  opaque

  claim result > 0

  grains_per_step.value()
}

const max_steps = 1_000_000_000_000_000_000
type Steps = Int where -max_steps <= it <= max_steps

// The steps are rounded down, and `rest` has the grains that are left over, which is usually none.
pub type Coordinate { steps: Steps, rest: Integer }
  claim 0 <= @rest.value() < step_size()

pub type Point { x: Coordinate, y: Coordinate, z: Coordinate }

pub fn Point.new(take x: Coordinate, take y: Coordinate, take z: Coordinate) -> Point {
  Point { x, y, z }
}

pub type BadCoordinate = not_a_number_in_range | too_many_places

// Reads a number from -1e8 to 1e8, such as -1.25, 2e-3 or Fortran's 2.0D-03.
pub fn parse_coordinate(word: Str) -> Coordinate {
  number = word.lower_ascii().replace("d", "e")
  if decimal.read(number, step_places) is some(steps) {
    return in_range(steps, Integer.from_int(0))
  }

  split = parse_grains(number).div_rem_floor(grains_per_step) else panic("a step isn't 0")
  in_range(split.quotient.to_int() else fail BadCoordinate.not_a_number_in_range, split.remainder)
}

fn in_range(steps: Int, take rest: Integer) -> Coordinate {
  proved require 0 <= rest.value() < step_size()

  if steps == max_steps and not rest.is_zero() { fail BadCoordinate.not_a_number_in_range }
  Coordinate { steps: Steps.of(steps) else fail BadCoordinate.not_a_number_in_range, rest }
}

// The exponent is limited before it's used, since a short word can stand for a huge number.
fn parse_grains(number: Str) -> Integer {
  written = decimal.split(number) else fail BadCoordinate.not_a_number_in_range
  (digits, exponent) = written.significant()
  if digits.size + exponent > "100000000".size { fail BadCoordinate.not_a_number_in_range }
  if exponent < -max_places { fail BadCoordinate.too_many_places }

  sign = if written.is_negative { "-" } else { "" }
  zeros = "0".repeat(max_places + exponent)
  Integer.parse_decimal("{sign}{digits}{zeros}") else panic("these are a few hundred digits")
}

// The square of the distance in half steps, rounded down. Every limit on a length is a whole number
// of half steps, so that rounding never takes a distance across one.
pub spec fn squared_distance(p: Point, q: Point) -> Int {
  opaque

  claim result >= 0

  4 * squared_grains(p, q) / square(step_size())
}

spec fn squared_grains(p: Point, q: Point) -> Int {
  between = minus(vector(p), vector(q))
  dot(between, between)
}

spec fn square(n: Int) -> Int { n * n }

// This is slow, so it's kept for messages and for close calls.
pub fn Point.measure(self, other: Point) -> i128 {
  claim result == squared_distance(self, other)

  dx = @x.grains().sub(other.x.grains())
  dy = @y.grains().sub(other.y.grains())
  dz = @z.grains().sub(other.z.grains())
  sum = dx.mul(dx).add(dy.mul(dy)).add(dz.mul(dz))
  prove sum.value() == squared_grains(self, other)
  divisor = grains_per_step.mul(grains_per_step)
  prove divisor.value() == square(step_size())
  quotient(sum.mul_int(4), divisor)
}

fn quotient(n: Integer, divisor: Integer) -> i128 {
  proved require n.value() >= 0, divisor.value() > 0
  claim result == n.value() / divisor.value()

  split = n.div_rem_floor(divisor) else panic("the divisor isn't 0")
  split.quotient.to_i128() else panic("coordinates are at most 1e8")
}

fn Coordinate.grains(self) -> Integer {
  claim result.value() == value(self)

  grains_per_step.mul_int(@steps).add(@rest)
}

pub fn Point.is_closer_than(self, other: Point, half_steps: Size) -> Bool {
  claim result == (squared_distance(self, other) < half_steps * half_steps)

  // Each of these is less than a step from the truth, so they nearly always settle it.
  dx = (@x.steps - other.x.steps).abs()
  dy = (@y.steps - other.y.steps).abs()
  dz = (@z.steps - other.z.steps).abs()
  proof steps_bound_distance(self, other, dx, dy, dz)

  limit = i128(half_steps) * half_steps
  if 2 * (max(dx, max(dy, dz)) - 1) >= half_steps { return false }
  if squared_diagonal(dx + 1, dy + 1, dz + 1) < limit { return true }
  if squared_diagonal(max(dx - 1, 0), max(dy - 1, 0), max(dz - 1, 0)) >= limit { return false }
  @measure(other) < limit
}

// Takes a box's sides in steps, and returns half steps, squared.
fn squared_diagonal(x: Int, y: Int, z: Int) -> i128 {
  4 * (i128(x) * x + i128(y) * y + i128(z) * z)
}

// A rotation or a reflection with rational entries, then a move. These come as close as you like to
// any rigid motion. The matrix has the columns a, b and c, each divided by `scale`.
pub spec data Motion { a: Vector, b: Vector, c: Vector, scale: Int, shift: Vector }
pub spec data Vector { x: Int, y: Int, z: Int }

spec fn dot(u: Vector, v: Vector) -> Int { u.x * v.x + u.y * v.y + u.z * v.z }

pub spec fn is_rigid(m: Motion) -> Bool {
  unit_length = m.scale * m.scale
  m.scale > 0
    and dot(m.a, m.a) == unit_length
    and dot(m.b, m.b) == unit_length
    and dot(m.c, m.c) == unit_length
    and dot(m.a, m.b) == 0
    and dot(m.a, m.c) == 0
    and dot(m.b, m.c) == 0
}

spec fn turned(m: Motion, v: Vector) -> Vector {
  Vector {
    x: m.a.x * v.x + m.b.x * v.y + m.c.x * v.z,
    y: m.a.y * v.x + m.b.y * v.y + m.c.y * v.z,
    z: m.a.z * v.x + m.b.z * v.y + m.c.z * v.z,
  }
}

spec fn scaled(k: Int, v: Vector) -> Vector { Vector { x: k * v.x, y: k * v.y, z: k * v.z } }

spec fn minus(u: Vector, v: Vector) -> Vector {
  Vector { x: u.x - v.x, y: u.y - v.y, z: u.z - v.z }
}

spec fn value(c: Coordinate) -> Int { step_size() * c.steps + c.rest.value() }
spec fn vector(p: Point) -> Vector { Vector { x: value(p.x), y: value(p.y), z: value(p.z) } }

// Whether the motion takes one point to the other.
pub spec fn carries(m: Motion, from: Point, to: Point) -> Bool {
  minus(scaled(m.scale, vector(to)), m.shift) == turned(m, vector(from))
}

// Moving or rotating two points together doesn't change the distance between them.
pub proof fn motion_keeps_distance(m: Motion, p: Point, q: Point, moved_p: Point, moved_q: Point) {
  require is_rigid(m), carries(m, p, moved_p), carries(m, q, moved_q)
  claim squared_distance(moved_p, moved_q) == squared_distance(p, q)

  turning_keeps_length(m, minus(vector(p), vector(q)), minus(vector(moved_p), vector(moved_q)))
}

proof fn turning_keeps_length(m: Motion, v: Vector, w: Vector) {
  require is_rigid(m), scaled(m.scale, w) == turned(m, v)
  claim dot(w, w) == dot(v, v)

  // The matrix's columns are at right angles, so the cross terms vanish and only its scale is left.
  prove dot(turned(m, v), turned(m, v)) == m.scale * m.scale * dot(v, v)

  cancel_square(m.scale, dot(w, w), dot(v, v))
}

proof fn cancel_square(k: Int, a: Int, b: Int) {
  require k > 0, k * k * a == k * k * b
  claim a == b
}
