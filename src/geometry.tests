import ./samples { findings_for, water }

const neutral = "charge=0 unpaired=0"

fn hydrogen(length: Str) -> List<Text> { findings_for(neutral, "H 0 0 0\nH 0 0 {length}") }

test "the limits for an overlap and a short bond are exact" {
  usual = "and a bond between them is usually 0.620 Å"
  expect hydrogen(each("0.371", "0.37149"))
    == ["3: overlap: H1 (line 3) and H2 (line 4) are 0.371 Å apart, {usual}"]
  expect hydrogen(each("0.3715", "0.372"))
    == ["3: short bond: H1 (line 3) and H2 (line 4) are 0.372 Å apart, {usual}"]
  expect hydrogen("0.433")[0].starts_with("3: short bond")
  expect hydrogen(each("0.434", "0.741")) == []
}

test "an atom that was pasted twice overlaps itself" {
  expect findings_for("charge=1 unpaired=0", "{water}\nh 0 0.7572 -0.4692") == [
    "4: overlap: H2 (line 4) and H4 (line 6) are 0.000 Å apart, "
      + "and a bond between them is usually 0.620 Å",
  ]
}

test "a heap of atoms names each of them, but not each pair" {
  found = findings_for(neutral, "H 0 0 0\n".repeat(50).trim())
  expect found.size == 49
  for number in 2..=50 {
    expect found[number - 2].contains("H1 (line 3) and H{number} (line {number + 2})")
  }
}

test "a job is measured in the unit that it declares" {
  expect findings_for("{neutral} units=bohr", "H 0 0 0\nH 0 0 1.4") == []
  expect findings_for("{neutral} units=nm", "H 0 0 0\nH 0 0 0.074") == []
  expect findings_for("{neutral} units=pm", "H 0 0 0\nH 0 0 74") == []
  expect findings_for("{neutral} units=pm", "H 0 0 0\nH 0 0 20")[0].contains("0.200 Å apart")
}
