// The lemmas behind the claims on distances.
part of points

proof fn steps_bound_distance(p: Point, q: Point, dx: Int, dy: Int, dz: Int) {
  require dx == (p.x.steps - q.x.steps).abs(), dy == (p.y.steps - q.y.steps).abs()
  require dz == (p.z.steps - q.z.steps).abs()

  spec least = 4 * (square(max(dx - 1, 0)) + square(max(dy - 1, 0)) + square(max(dz - 1, 0)))
  spec most = 4 * (square(dx + 1) + square(dy + 1) + square(dz + 1))
  claim least <= squared_distance(p, q) <= most

  steps_bound_gap(p.x, q.x, dx)
  steps_bound_gap(p.y, q.y, dy)
  steps_bound_gap(p.z, q.z, dz)
  quotient_is_between(least, most, 4 * squared_grains(p, q), square(step_size()))
}

proof fn steps_bound_gap(a: Coordinate, b: Coordinate, steps: Int) {
  require steps == (a.steps - b.steps).abs()
  claim square(max(steps - 1, 0)) * square(step_size()) <= square(value(a) - value(b))
  claim square(value(a) - value(b)) <= square(steps + 1) * square(step_size())

  square_is_between(max(steps - 1, 0), steps + 1, value(a) - value(b), step_size())
}

proof fn square_is_between(least: Int, most: Int, n: Int, scale: Int) {
  require least >= 0, scale > 0, least * scale <= n.abs() <= most * scale
  claim square(least) * square(scale) <= square(n) <= square(most) * square(scale)
}

proof fn quotient_is_between(least: Int, most: Int, n: Int, divisor: Int) {
  require n >= 0, divisor > 0, least * divisor <= n <= most * divisor
  claim least <= n / divisor <= most
}
