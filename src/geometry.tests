import decimal
import server/scenarios
import ./main { check_xyz, with_tool }
import ./samples { findings_for, neutral, table_text, water, xyz_job }

fn hydrogen(length: Str) -> List<Text> { findings_for(neutral, "H 0 0 0\nH 0 0 {length}") }

fn close_hydrogens(length: Str) -> Text {
  "3: close contact: H1 (line 3) and H2 (line 4) are {length} Å apart, and aren't bonded"
}

const stray_hydrogen = "4: stray fragment: nothing else is bonded to H2 (line 4), and the job has 2 fragments where fragments=1 is expected"

test "the limits for an overlap and a short bond are exact" {
  usual = "and a bond between them is usually 0.620 Å"
  expect hydrogen(each("0.371", "0.37149"))
    == ["3: overlap: H1 (line 3) and H2 (line 4) are 0.371 Å apart, {usual}"]
  expect hydrogen(each("0.3715", "0.372"))
    == ["3: short bond: H1 (line 3) and H2 (line 4) are 0.372 Å apart, {usual}"]
  expect hydrogen("0.433")[0].starts_with("3: short bond")
  expect hydrogen(each("0.434", "0.741")) == []
}

test "an atom that was pasted twice overlaps itself" {
  expect findings_for("charge=1 unpaired=0", "{water}\nh 0 0.7572 -0.4692") == [
    "4: overlap: H2 (line 4) and H4 (line 6) are 0.000 Å apart, "
      + "and a bond between them is usually 0.620 Å",
  ]
}

test "a heap of atoms names each of them, but not each pair" {
  found = findings_for(neutral, "H 0 0 0\n".repeat(50).trim())
  expect found.size == 49
  for number in 2..=50 {
    expect found[number - 2].contains("H1 (line 3) and H{number} (line {number + 2})")
  }
}

test "a job is measured in the unit that it declares" {
  expect findings_for("{neutral} units=bohr", "H 0 0 0\nH 0 0 1.4") == []
  expect findings_for("{neutral} units=nm", "H 0 0 0\nH 0 0 0.074") == []
  expect findings_for("{neutral} units=pm", "H 0 0 0\nH 0 0 74") == []
  expect findings_for("{neutral} units=pm", "H 0 0 0\nH 0 0 20")[0].contains("0.200 Å apart")
}

test "the limit for a bond is exact, and of two equal fragments the later one is stray" {
  expect hydrogen(each("0.806", "0.80649")) == []
  expect hydrogen("0.8065") == [close_hydrogens("0.807"), stray_hydrogen]
  expect hydrogen("100000000") == [stray_hydrogen]
}

test "the limit for a close contact is exact" {
  apart = "{neutral} fragments=2"
  close = close_hydrogens("1.199")
  expect findings_for(apart, "H 0 0 0\nH 0 0 {each("1.199", "1.19949")}") == [close]
  expect findings_for(apart, "H 0 0 0\nH 0 0 {each("1.1995", "1.2")}") == []
  expect findings_for("{apart} units=pm", "H 0 0 0\nH 0 0 119.9") == [close]
}

test "each close pair is reported once, on its earlier atom's line" {
  found = findings_for("{neutral} fragments=3", "He 0 0 0\nHe 1 0 0\nNe 0.5 1.03 0")
  expect found == [
    "3: close contact: He1 (line 3) and He2 (line 4) are 1.000 Å apart, and aren't bonded",
    "3: close contact: He1 (line 3) and Ne3 (line 5) are 1.145 Å apart, and aren't bonded",
    "4: close contact: He2 (line 4) and Ne3 (line 5) are 1.145 Å apart, and aren't bonded",
  ]
}

test "atoms that nearly touch without a bond fail a job" with scenarios {
  with_tool(table_text, () => {
    head_on = xyz_job("{neutral} fragments=2", "F 0 0 -0.917\nH 0 0 0\nH 0 0 0.82\nF 0 0 1.737")
    bent = xyz_job("Bent water {neutral}", "O 0 0 0\nH 0 0.443 0.852\nH 0 -0.443 0.852")
    heap = xyz_job("charge=0 unpaired=1 fragments=2", "H 0 0 0\nH 0 0 0.1\nH 0 0 1.0")
    run = check_xyz(head_on + bent + heap)
    expect run.exit_code == 1
    expect run.stdout.lines() == [
      "a.xyz:4: warning: close contact: H2 (line 4) and H3 (line 5) are 0.820 Å apart, "
        + "and aren't bonded",
      "a.xyz:10: warning: close contact: H2 (line 10) and H3 (line 11) are 0.886 Å apart, "
        + "and aren't bonded",
      "a.xyz:14: error: overlap: H1 (line 14) and H2 (line 15) are 0.100 Å apart, "
        + "and a bond between them is usually 0.620 Å",
    ]
  })
}

test "an atom that overlaps has no close contacts, wherever its partner is in the file" {
  places = each([0, 1, 10], [0, 10, 1], [1, 0, 10], [1, 10, 0], [10, 0, 1], [10, 1, 0])
  atoms = places.map(place => "H 0 0 {place}e-1").join("\n")
  found = findings_for("charge=0 unpaired=1 fragments=2", atoms)
  expect found.size == 1 and found[0].contains("overlap")
}

test "an overbonded atom is named with its neighbors" {
  square = "C 0 0 0\nH 1.1 0 0\nH -1.1 0 0\nH 0 1.1 0\nH 0 -1.1 0"
  expect findings_for(neutral, square) == []
  expect findings_for("charge=1 unpaired=0", "{square}\nH 0 0 1.1") == [
    "3: overbonded atom: C1 (line 3) has 5 bonds where the table allows 4, "
      + "to H2 (line 4), H3 (line 5), H4 (line 6), H5 (line 7), H6 (line 8)",
  ]
}

test "one flaw doesn't hide another" {
  found = findings_for("charge=0 unpaired=1", "O 0 0 0\nO 0 0 0.1\nNe 5 0 0\nNe 5 0 1.2\nAr 9 0 0")
  expect found.map(text => text.split(':').list()[..2].join(":")) == [
    "2: impossible electron count",
    "3: overlap",
    "5: overbonded atom",
    "5: stray fragment",
    "6: overbonded atom",
    "7: stray fragment",
  ]
}

test "a move doesn't tip a length that has more than ten decimals" {
  expect hydrogen("0.80649999994") == []
  expect findings_for(neutral, "H 0 0 0.00000000004\nH 0 0 0.80649999998") == []
  expect findings_for(neutral, "H 0 0 99999999.00000000004\nH 0 0 99999999.80649999998") == []
  expect findings_for(neutral, "H 0 0 1e-400\nH 0 0 0.8065") == []
  expect findings_for(neutral, "H 0 0 -1e-400\nH 0 0 0.8065") == hydrogen("0.8065")
}

// The atoms are within a hair of where a length changes sides. Each `way` is 65 long.
test "nor does an exact rotation" (move: i32, hair: i8) {
  edge = each(3715, 4335, 8065) * 100_000_000_000_000
  part = edge / 65 + Int(hair) * each(1, 1_000_000)
  start = i128(move) * 1_234_567_891
  way = each([15, 20, -60], [0, -39, 52])
  first = way.map(_ => decimal.text(start, 18)).join(" ")
  second = way.map(n => decimal.text(start + n * part, 18)).join(" ")
  expect findings_for(neutral, "H {first}\nH {second}") == hydrogen(decimal.text(65 * part, 18))
}
