import ./lines { Mistake }
import ./samples { point }

test "a line with only a comment isn't blank" {
  expect kind_of(each("", " \t")) == :blank
  expect kind_of(each("!", "  ! --Link1--")) == :comment
  expect kind_of(each("--Link1--", " --LINK1-- ! next")) == :link
  expect kind_of(each("--Link2--", "--Link1-- next", ",", "0 1 ! neutral")) == :content
}

test "the multiplicity is one more than the unpaired electrons" {
  expect parse_charge(each("-1 3", "-1,3", " -1, 3 ! triplet"), 5)
    == ChargeLine { line: 5, charge: -1, unpaired: 2 }
  expect parse_charge(each("0", "0 0", "0 -1", "0.0 1", "0 1.0", "0 1 0 1 0 1"), 5) fails Mistake {
    line: 5,
    ..,
  }
}

test "digits after a symbol, a freeze code and commas make no difference" {
  row = "{each("Cl", "Cl12")}{each(" ", ",", " 0 ", ",-1,")}0 -1,2.5{each("", "! 7")}"
  expect parse_atom(row, 6) == AtomLine { symbol: "Cl", line: 6, position: point("0", "-1", "2.5") }
}

test "only a symbol loses its digits" {
  name = each("12", "-1", "1.5", "C1a", "C(Iso=13)")
  expect parse_atom("{name} 0 0 0", 6).symbol == name
}

test "a ghost's digits come before its -Bq" {
  (name, symbol) = each(("O-Bq", "O"), ("O4-bq", "O"), ("8-BQ", "8"), ("Xx12-Bq", "Xx"))
  expect parse_atom("{name}{each(" ", ",-1,")}0 -1 2.5", 6)
    == AtomLine { symbol, ghost_name: name, line: 6, position: point("0", "-1", "2.5") }

  other = each("O-Bq4", "O4-Bq4", "Bq")
  expect parse_atom("{other} 0 0 0", 6)
    == AtomLine { symbol: other, line: 6, position: point("0", "0", "0") }
}

test "an atom has nothing else on its line" {
  row = each("O", "H 1 0.96", "H 1 0.96 2 104.5", "H 1 0.0 0.0 0.0", "H 0 0 0 0 L", "H 0 x y z")
  expect parse_atom(row, 6) fails Mistake { line: 6, .. }
}

test "a paper's characters are still a mistake in a job's own atoms" {
  row = each("H 0.0 0.0 \u{2212}0.96", "H 0.0 0.0 \u{2013}0.96", "H\u{a0}0.0 0.0 0.96")
  expect parse_atom(row, 6) fails Mistake { line: 6, .. }
}
