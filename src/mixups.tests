import server/scenarios { run_command, write_file }
import ./main { check_deck, check_xyz, with_tool }
import ./samples {
  deck_job, findings_for, gaussian_table, linked, neutral, table_text, water, water_in_bohr,
  water_job, xyz_job,
}

fn has_suggestion(options: Str, atoms: Str) -> Bool {
  findings_for(options, atoms).any(text => text.contains("unit mix-up"))
}

fn written_in(unit: Unit, atoms: Str) -> Text {
  angstroms = match unit {
    :angstrom => 1.0
    :bohr => 0.52917721
    :nm => 10.0
    :pm => 0.01
  }

  atoms.lines()
    .map(line => {
      line.words()
        .map(word => if word.to_float() is some(x) { "{x / angstroms}" } else { "{word}" })
        .join(" ")
    })
    .join("\n")
}

test "a mix-up is the only finding about the geometry" {
  expect findings_for(neutral, water_in_bohr) == [
    "2: unit mix-up: the coordinates are read as angstrom, but every bond is plausible with "
      + "units=bohr: O1 (line 3) and H2 (line 4) would be 0.958 Å apart, not 1.810 Å",
  ]
  expect findings_for("charge=0 unpaired=1", water_in_bohr).size == 2
}

test "each unit is told from each other one" {
  real = each(Unit.all)
  declared = each(Unit.all)
  found = findings_for("{neutral} units={declared.name}", written_in(real, water))
  if real == declared {
    expect found == []
  } else {
    expect found.size == 1 and found[0].contains("plausible with units={real.name}:")
  }
}

test "nm and pm pass if they're declared, and are suggested if they aren't" with scenarios {
  jobs = [
    xyz_job("{neutral} units=nm", "1 0 0 0\n1 0 0 7.4D-2"),
    xyz_job("{neutral} units=pm", "H 0 0 0\nH 0 0 74"),
    xyz_job(neutral, "H 0 0 0\nH 0 0 74"),
    xyz_job(neutral, "H 0 0 0\nH 0 0 0.074"),
  ]
  start = "error: unit mix-up: the coordinates are read as angstrom, but every bond is plausible"
  with_tool(table_text, () => {
    run = check_xyz(jobs.join(""))
    expect run.exit_code == 1
    expect run.stdout.lines() == [
      "a.xyz:1: ok",
      "a.xyz:5: ok",
      "a.xyz:10: {start} with units=pm: "
        + "H1 (line 11) and H2 (line 12) would be 0.740 Å apart, not 74.000 Å",
      "a.xyz:14: {start} with units=nm: "
        + "H1 (line 15) and H2 (line 16) would be 0.740 Å apart, not 0.074 Å",
    ]
  })
}

test "nothing is suggested if rescaling would leave a flaw" {
  expect not has_suggestion(neutral, "{water_in_bohr}\nH 0 0 9")    // It would be stray.
  expect not has_suggestion(neutral, "{water_in_bohr}\nH 0 0 1.0")  // It would overlap.
  expect not has_suggestion(neutral, "{water_in_bohr}\nH 0 0 1.4")  // Its bond would be short.
  expect has_suggestion(neutral, "{water_in_bohr}\nH 0 0 2.0")
  expect not has_suggestion(neutral, "Ar 0 0 0\nAr 0 0 3.76")  // They'd be overbonded.
}

test "nothing is suggested for a job that's half in one unit and half in another" {
  atoms = "{water_in_bohr}\nF 9 0 0\nH 9 0 0.92"
  expect findings_for("{neutral} fragments=2", atoms).size == 2
  expect not has_suggestion("{neutral} fragments=2", atoms)
}

test "a mix-up is found in a job of several molecules, if it says how many" {
  atoms = "{water_in_bohr}\nF 9 0 0\nH 9 0 1.73"
  expect has_suggestion("{neutral} fragments=2", atoms)
  expect not has_suggestion(neutral, atoms)
}

test "a unit that leaves no bond isn't suggested, though it would cure an overlap" {
  found = findings_for("{neutral} fragments=1-2", "H 0 0 0\nH 0 0 0.2")
  expect found.size == 1 and found[0].starts_with("3: overlap")
}

test "a geometry with no flaw gets no suggestion" {
  expect has_suggestion(neutral, "H 0 0 0\nH 0 0 1.4")
  expect findings_for("{neutral} fragments=2", "H 0 0 0\nH 0 0 1.4") == []
}

test "a misplaced ion in a salt cluster is an overlap, and not a mix-up" {
  below = "Na 0 0 0\nCl 0.26 0 0\nCl 0 2.6 0\nNa 2.6 2.6 0"  // 0.26 is a slip for 2.6.
  above = "Cl 0 0 2.6\nNa 2.6 0 2.6\nNa 0 2.6 2.6\nCl 2.6 2.6 2.6"
  expect findings_for("{neutral} fragments=8", "{below}\n{above}") == [
    "2: too few fragments: the job has 1 fragment where fragments=8 is expected",
    "3: overlap: Na1 (line 3) and Cl2 (line 4) are 0.260 Å apart, "
      + "and a bond between them is usually 2.680 Å",
  ]
}

// A straight chain of carbons, 1.5 Å apart, but with the first at this distance from the second.
fn chain(size: Int, first_length: F64) -> Text {
  List
    .filled_by(size, at => "C {if at == 0 { 1.5 - first_length } else { 1.5 * F64(at) }} 0 0")
    .join("\n")
}

test "one atom that's too close is named, whatever the unit and the fragments allowed" {
  size = each(3..=6)
  unit = each(Unit.all)
  options = "{neutral} units={unit.name} fragments=1-{each(1..=7)}"

  // These are what a good bond would shrink to, between each two units.
  found = findings_for(
    options,
    written_in(unit, chain(size, 1.5 / each(1.89, 10.0, 18.9, 52.9, 100.0, 1000.0))),
  )
  expect found.size == 1 and found[0].starts_with("3: overlap: C1 (line 3) and C2 (line 4)")
}

// When these are shrunk, an ion or an argon atom can look bonded.
test "a mix-up is found in a molecule that has unbonded atoms beside it" {
  (fragments, atoms) = each(
    (2, "{water}\nCl 0 2.46 -1.79"),
    (5, "F 0 0 0\nH 0 0 0.92\nAr 3.5 0 0\nAr -3.5 0 0\nAr 0 3.5 0\nAr 0 -3.5 0"),
  )
  real = each(Unit.all)
  declared = each(Unit.all)
  options = "charge=0 unpaired=0 units={declared.name} fragments={fragments}"
  found = findings_for(options, written_in(real, atoms))
  expect found.any(text => text.contains("plausible with units={real.name}:")) == (real != declared)
}

test "a close contact neither prompts a suggestion nor prevents one" {
  long_hydrogen = "H 0 0 0\nH 0 0 1.057"  // This would be a good bond in bohr.
  expect findings_for("charge=1 unpaired=1 fragments=2", long_hydrogen)
    == ["3: close contact: H1 (line 3) and H2 (line 4) are 1.057 Å apart, and aren't bonded"]
  expect findings_for("charge=1 unpaired=1", long_hydrogen) == [
    "2: unit mix-up: the coordinates are read as angstrom, but every bond is plausible with "
      + "units=bohr: H1 (line 3) and H2 (line 4) would be 0.559 Å apart, not 1.057 Å",
  ]

  bent_water = "O 0 0 0\nH 0 0.443 0.852\nH 0 -0.443 0.852"
  expect has_suggestion(neutral, written_in(:bohr, bent_water))
}

test "too few fragments neither prompt a suggestion nor prevent one" {
  // In bohr these would be a good bond and a lone atom. In angstroms they're all apart.
  expect findings_for("{neutral} fragments=4", "H 0 0 0\nH 0 0 1.4\nHe 0 0 9")
    == ["2: too few fragments: the job has 3 fragments where fragments=4 is expected"]
  expect findings_for("{neutral} fragments=2", "O 0 0 0\nH 0 1.431 -1.107\nH 0 -1.431 -1.107") == [
    "2: unit mix-up: the coordinates are read as angstrom, but every bond is plausible with "
      + "units=bohr: O1 (line 3) and H2 (line 4) would be 0.957 Å apart, not 1.809 Å",
  ]
}

test "a mix-up replaces the finding of too few fragments" {
  found = findings_for("{neutral} fragments=2 units=pm", "{water}\nHe 0 0 9")
  expect found.size == 1 and found[0].contains("plausible with units=angstrom:")
}

test "a deck's unit mix-up is reported on its charge line" with scenarios {
  with_tool(gaussian_table, () => {
    deck = linked([
      "%chk=b\n" + deck_job("pm6 Units=(Deg,AU)", "0 1", water_in_bohr),
      deck_job("pm6", "0 1", water_in_bohr),
      water_job("pm6 units(bohr)"),
      "%chk=b\n# pm6 Geom=AllCheck\n\n",
    ])
    run = check_deck(deck)
    expect run.exit_code == 1
    expect run.stdout.lines() == [
      "a.gjf:2: ok",
      "a.gjf:16: error: unit mix-up: the coordinates are read as angstrom, "
        + "but every bond is plausible with units=bohr: O1 (line 17) and H2 (line 18) would be "
        + "0.958 Å apart, not 1.810 Å",
      "a.gjf:26: error: unit mix-up: the coordinates are read as bohr, "
        + "but every bond is plausible with units=angstrom: "
        + "O1 (line 27) and H2 (line 28) would be 0.958 Å apart, not 0.507 Å",
      "a.gjf:33: ok",
    ]
  })
}

test "H2+ and Cr2 pass when they're written as README.md says" with scenarios {
  with_tool(table_text, () => {
    write_file("h2", xyz_job("charge=1 unpaired=1 fragments=2", "H 0 0 0\nH 0 0 1.057"))
    write_file("cr2", xyz_job(neutral, "Cr 0 0 0\nCr 0 0 1.679"))
    write_file("bohr", xyz_job("{neutral} units=bohr", "Cr 0 0 0\nCr 0 0 3.173"))
    expect run_command("-t table --allow-warnings h2 cr2").exit_code == 0
    expect run_command("-t table --allow-warnings bohr").exit_code == 1
  })
}
