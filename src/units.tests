import ./samples { point }

fn along_x(x: Str) -> Point { point(x, "0", "0") }

test "a length is converted and rounded" {
  origin = along_x("0")
  expect Unit.all.map(unit => in_angstroms(unit.length(origin, along_x("1"))))
    == ["1.000 Å", "0.529 Å", "10.000 Å", "0.010 Å"]
  expect Unit.angstrom.length(origin, along_x("0.000{"4" + "9".repeat(each(6, 396))}")) == 0
  expect Unit.angstrom.length(origin, along_x("0.0005")) == 1
}

test "messages and verdicts agree on a length" (unit: Unit, halves: u16, limit: u16) {
  edge = i128(halves) * unit.steps * 50_000_000
  (p, q) = (along_x("0"), along_x(decimal.text(edge + each(-1, 0, 1), 18)))
  expect unit.is_within(p, q, limit) == (unit.length(p, q) <= limit)
  expect unit.is_within(p, q, unit.length(p, q))
}
