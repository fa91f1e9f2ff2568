import random
import server/scenarios { CommandResult }
import ./main { check_xyz, unreadable, with_tool }
import ./samples { findings_for, neutral, table_text, water, xyz_job }

// Silicon atoms in a row, 2.35 Å to a place, so that only those in adjacent places are bonded.
fn row(places: [Int]) -> Text { places.map(place => "Si {place * 235}e-2 0 0").join("\n") }

test "a chain is one fragment, in whatever order its atoms are listed" (seed: u32) {
  var places = List.filled_by(12, place => Int(place)), rng = random.new(seed)
  rng.shuffle(edit places)
  expect findings_for(neutral, row(places)) == []
}

test "fragments keep their own atoms when a later atom joins two parts" {
  rest = "and the job has 3 fragments where fragments=1 is expected"
  expect findings_for(neutral, row([12, 0, 10, 20, 3, 2, 11, 1])) == [
    "3: stray fragment: nothing else is bonded to Si1 (line 3), Si3 (line 5), Si7 (line 9), {rest}",
    "6: stray fragment: nothing else is bonded to Si4 (line 6), {rest}",
  ]
}

test "the smaller fragment is the stray one, wherever it is in the file" {
  atoms = "Cl 9 0 0\n{water}\nH 9 0 1.27"
  expect findings_for(neutral, atoms) == [
    "3: stray fragment: nothing else is bonded to Cl1 (line 3), H5 (line 7), "
      + "and the job has 2 fragments where fragments=1 is expected",
  ]
  expect findings_for("{neutral} fragments={each("2", "1-2", "2-3", "1-3")}", atoms) == []
  expect findings_for("{neutral} fragments=3", atoms)
    == ["2: too few fragments: the job has 2 fragments where fragments=3 is expected"]
}

test "fragments beyond a range are stray, and equal ends are shown as one number" {
  (written, shown) = each(("1-2", "1-2"), ("2-2", "2"))
  expect findings_for("{neutral} fragments={written}", "He 0 0 0\nHe 0 0 3\nHe 0 0 6") == [
    "5: stray fragment: nothing else is bonded to He3 (line 5), "
      + "and the job has 3 fragments where fragments={shown} is expected",
  ]
}

test "a stray atom's close contact comes after its fragment" with scenarios {
  rest = "and the job has 3 fragments where fragments=1 is expected"
  with_tool(table_text, () => {
    run = check_xyz(xyz_job(neutral, "He 0 0 0\nHe 0 0 5\nHe 0 0 6"))
    expect run.exit_code == 1
    expect run.stdout.lines() == [
      "a.xyz:4: error: stray fragment: nothing else is bonded to He2 (line 4), {rest}",
      "a.xyz:4: warning: close contact: He2 (line 4) and He3 (line 5) are 1.000 Å apart, "
        + "and aren't bonded",
      "a.xyz:5: error: stray fragment: nothing else is bonded to He3 (line 5), {rest}",
    ]
  })
}

test "too few fragments are reported beside an overlap, but not beside an unknown element" {
  heap = "H 0 0 0\nH 0 0 0.1"
  expect findings_for("{neutral} fragments=2", heap) == [
    "2: too few fragments: the job has 1 fragment where fragments=2 is expected",
    "3: overlap: H1 (line 3) and H2 (line 4) are 0.100 Å apart, "
      + "and a bond between them is usually 0.620 Å",
  ]

  found = findings_for("{neutral} fragments=4", "H 0 0 0\nH 0 0 1\nXx 0 0 5")
  expect found.size == 1 and found[0].starts_with("5: atom 3 is 'Xx'")
}

test "two molecules that have merged into one fail a job" with scenarios {
  with_tool(table_text, () => {
    merged = "{water}\nO 0 0 1.1173\nH 0.757 0 1.7033\nH -0.757 0 1.7033"
    apart = "{water}\nO 0 0 3.0173\nH 0.757 0 3.6033\nH -0.757 0 3.6033"
    options = "{neutral} fragments=2"
    text = xyz_job(options, merged) + xyz_job(options, apart)
    expect check_xyz(text) == CommandResult {
      exit_code: 1,
      stdout: "a.xyz:2: error: too few fragments: "
        + "the job has 1 fragment where fragments=2 is expected\na.xyz:9: ok\n",
    }
  })
}

test "fragments that merge in the wrong unit fail, even if warnings are allowed" with scenarios {
  with_tool(table_text, () => {
    options = "charge=-1 unpaired=0 fragments=2 units=bohr"
    text = xyz_job(options, "H 0 0 0\nH 0 0 0.74\nCl 0 0 3.5")
    run = check_xyz(text, "--allow-warnings")
    expect run.exit_code == 1
    expect run.stdout.lines() == [
      "a.xyz:2: error: too few fragments: the job has 1 fragment where fragments=2 is expected",
      "a.xyz:3: warning: short bond: H1 (line 3) and H2 (line 4) are 0.392 Å apart, "
        + "and a bond between them is usually 0.620 Å",
      "a.xyz:4: warning: overbonded atom: H2 (line 4) has 2 bonds where the table allows 1, "
        + "to H1 (line 3), Cl3 (line 5)",
    ]
  })
}

test "a job has to be within its range of fragments, at both ends" with scenarios {
  with_tool(table_text, () => {
    helium = "He 0 0 0\nHe 0 0 3\nHe 0 0 6"
    ranges = ["1-2", "4-5", "3-5", "4-4"]
    text = ranges.map(range => xyz_job("{neutral} fragments={range}", helium)).join("")
    run = check_xyz(text, each("", "--allow-warnings"))
    expect run.exit_code == 1
    expect run.stdout.lines() == [
      "a.xyz:5: error: stray fragment: nothing else is bonded to He3 (line 5), "
        + "and the job has 3 fragments where fragments=1-2 is expected",
      "a.xyz:7: error: too few fragments: the job has 3 fragments where fragments=4-5 is expected",
      "a.xyz:11: ok",
      "a.xyz:17: error: too few fragments: the job has 3 fragments where fragments=4 is expected",
    ]
  })
}

test "a scan that breaks a bond passes with a range, if warnings are allowed" with scenarios {
  with_tool(table_text, () => {
    lengths = ["0.806", "0.807", "1.1994", "1.1996"]
    scan = lengths.map(length => xyz_job("{neutral} fragments=1-2", "H 0 0 0\nH 0 0 {length}"))
    run = check_xyz(scan.join(""), "--allow-warnings")
    expect run.exit_code == 0
    expect run.stdout.lines() == [
      "a.xyz:1: ok",
      "a.xyz:7: warning: close contact: H1 (line 7) and H2 (line 8) are 0.807 Å apart, "
        + "and aren't bonded",
      "a.xyz:5: ok",
      "a.xyz:11: warning: close contact: H1 (line 11) and H2 (line 12) are 1.199 Å apart, "
        + "and aren't bonded",
      "a.xyz:9: ok",
      "a.xyz:13: ok",
    ]
  })
}

test "a range that runs backward is a mistake in the file's format" with scenarios {
  with_tool(table_text, () => {
    expect check_xyz(xyz_job("{neutral} fragments=2-1", water))
      == unreadable("a.xyz:2: fragments must be a whole number, 1 or more, or a range such as 1-2")
  })
}
