import server/scenarios
import ./lines { Mistake }
import ./main { check_xyz, unreadable, with_tool }
import ./samples { example_table, neutral, table_text, water, xyz_job }

// How a table is read if its second line is this one.
fn line_outcome(line: Str) -> Text { samples.outcome(() => parse("element H 1 0.31 1\n{line}")) }

test "an element is found by its symbol, in any case, or by its number" {
  chlorine = Element { symbol: "Cl", number: 17, radius: 1020, max_bonds: 4 }
  expect example_table.element(each("Cl", "CL", "cl", "17")) == chlorine
  expect example_table.element(each("Xx", "C1", "0", "55", "")) is none
}

test "comments and blank lines are skipped" {
  expect line_outcome(each("", "  # note", "element He 2 .28 0 # inert\r\n")) == "accepted"
  expect parse("# nothing\n") fails Mistake { line: 1, message: "the table has no elements" }
}

test "a mistake is reported with its line" {
  expect line_outcome("He 2 0.28 0") == "2: expected a line that begins with 'element' or 'setting'"
  expect line_outcome("element He 2 0.28")
    == "2: expected 'element SYMBOL NUMBER RADIUS MOST_BONDS'"
  expect line_outcome("element 2 He 0.28 0") == "2: a symbol can have only letters"
  expect line_outcome("element He {each(0, 119)} 0.28 0")
    == "2: the atomic number must be from 1 to 118"
  expect line_outcome("element He 2 {each("28", "0.028", "-1", "0.2801", "nan")} 0")
    == "2: the radius must be from 0.1 to 5 angstroms, with at most 3 decimals"
  expect line_outcome("element He 2 0.28 -1")
    == "2: the most bonds must be a whole number, 0 or more"
}

test "an element can't be listed twice" {
  expect line_outcome("element h 2 0.31 1") == "2: H is listed twice"
  expect line_outcome("element D 1 0.31 1") == "2: H already has the atomic number 1"
}

test "a setting may be limited to some elements, and to closed shells" {
  known = parse("{table_text}\nsetting Basis Mine H c-F closed-shell")
  expect known.limits(Setting { kind: "basis", name: "mine" })
    == Limits { is_closed_shell: true, ranges: [(1, 1), (6, 9)] }
}

test "a mistake in a setting is reported with its line" {
  expect line_outcome("setting basis") == "2: expected 'setting KIND NAME', then any limits"
  expect line_outcome("setting basis a\nsetting basis A H") == "3: basis=a is listed twice"

  limit = each("Li", "H-Li", "He-H", "H-", "closed")
  expect line_outcome("element He 2 0.28 0\nsetting basis a {limit}")
    == "3: '{limit}' isn't closed-shell, an element above or a range such as H-Kr"
}

test "a setting's name may have an =, but its kind may not" {
  kind = each("units=angstrom", "=", "method=", "=hf")
  expect line_outcome("setting {kind} only")
    == "2: '{kind}' can't be a setting's kind, since it has an ="
  expect line_outcome("setting scf scf=tight") == "accepted"
}

test "a table can't have a setting whose kind has an =" with scenarios {
  with_tool("element H 1 0.31 1\nsetting units=angstrom only\n", () => {
    expect check_xyz(xyz_job(neutral, "H 0 0 0\nH 0 0 0.741"))
      == unreadable("table:2: 'units=angstrom' can't be a setting's kind, since it has an =")
  })
}

test "a table can't pretend to limit a job's units" with scenarios {
  with_tool("element H 1 0.31 1\nelement O 8 0.66 3\nsetting Units angstrom\n", () => {
    expect check_xyz(xyz_job(neutral, water)) == unreadable(
      "table:3: 'Units' can't be a setting, "
        + "since charge, unpaired, units and fragments are a job's own options"
    )
  })
}
