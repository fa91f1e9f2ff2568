// These tests run the real main on a simulated machine.
import server/scenarios { CommandResult, run_command, write_file }
import ./samples {
  deck_job, gaussian_table, hydroxide, linked, neutral, table_text, water, water_in_bohr, water_job,
  xyz_job,
}

// Runs a test's commands on a machine that has this text in the file `table`.
pub fn with_tool(table_contents: Str, scene: fn()) {
  scenarios.run(main, autostart: false, files: [("table", table_contents)], scene)
}

pub fn check_deck(text: Str, flags: Str = "") -> CommandResult { check_file("a.gjf", text, flags) }
pub fn check_xyz(text: Str, flags: Str = "") -> CommandResult { check_file("a.xyz", text, flags) }

fn check_file(name: Str, text: Str, flags: Str) -> CommandResult {
  write_file(name, text)
  run_command("--table table {flags} {name}")
}

pub fn unreadable(message: Str) -> CommandResult {
  CommandResult { exit_code: 2, stderr: "molcheck: {message}\n" }
}

fn good_job() -> Text { xyz_job(neutral, water) }
fn bad_job() -> Text { xyz_job("charge=0 unpaired=1", water) }

const bad_count = "error: impossible electron count: OH2 with charge 0 has 10 electrons, so unpaired must be even, not 1"

test "a table that can't be read stops the run" with scenarios {
  with_tool(table_text, () => {
    write_file("good", good_job())
    write_file("twice", "element H 1 0.31 1\nelement H 1 0.31 1\n")
    expect run_command("-t twice good") == unreadable("twice:2: H is listed twice")
    expect run_command("-t gone good") == unreadable("gone: no such file or folder")
  })
}

test "a run passes only if every job does" with scenarios {
  with_tool(table_text, () => {
    write_file("good", good_job())
    write_file("bad", bad_job())
    write_file("both", bad_job() + good_job())
    expect run_command("-t table good") == CommandResult { stdout: "good:1: ok\n" }
    expect run_command("-t table bad good")
      == CommandResult { exit_code: 1, stdout: "bad:2: {bad_count}\ngood:1: ok\n" }
    expect run_command("-t table both")
      == CommandResult { exit_code: 1, stdout: "both:2: {bad_count}\nboth:6: ok\n" }
  })
}

test "a file that can't be read is reported, and the others are still checked" with scenarios {
  with_tool(table_text, () => {
    write_file("bad", bad_job())
    write_file("cut", good_job() + "3\n")
    expect run_command("-t table gone cut bad") == CommandResult {
      exit_code: 2,
      stdout: "bad:2: {bad_count}\n",
      stderr: "molcheck: gone: no such file or folder\n"
        + "molcheck: cut:6: the file ends before this job's 3 atoms\n",
    }
  })
}

test "a run with no job or no table doesn't pass" with scenarios {
  with_tool(table_text, () => {
    write_file("good", good_job())
    expect run_command("-t table").exit_code == 2
    expect run_command("good").exit_code == 2
  })
}

test "a warning can be allowed, but an error can't" with scenarios {
  with_tool(table_text, () => {
    write_file("bad", bad_job())
    write_file("short", xyz_job(neutral, "H 0 0 0\nH 0 0 0.4"))
    write_file("overlap", xyz_job(neutral, "H 0 0 0\nH 0 0 0.2"))
    write_file("stray", xyz_job(neutral, "H 0 0 0\nH 0 0 5"))
    warning = "short:3: warning: short bond: H1 (line 3) and H2 (line 4) are 0.400 Å apart, "
      + "and a bond between them is usually 0.620 Å\n"
    expect run_command("-t table short") == CommandResult { exit_code: 1, stdout: warning }
    expect run_command("-t table --allow-warnings short")
      == CommandResult { stdout: "{warning}short:1: ok\n" }
    expect run_command("-t table --allow-warnings overlap").exit_code == 1
    expect run_command("-t table --allow-warnings stray").exit_code == 1
    expect run_command("-t table --allow-warnings bad").exit_code == 1
  })
}

test "a later job's findings count atoms from its start, and lines from the file's" with scenarios {
  with_tool(table_text, () => {
    mixed = xyz_job("{neutral} basis=6-31g*", "H 0 0 0\nXx 0 0 5\nI 0 0 1.6")
    apart = xyz_job(neutral, "H 0 0 0\nH 0 0 0.4\nHe 0 0 9")
    text = "\n{good_job()}\n\n{mixed}{apart}".replace("\n", "\r\n")
    expect check_xyz(text).stdout.lines() == [
      "a.xyz:2: ok",
      "a.xyz:12: error: atom 2 is 'Xx', which isn't in the table, "
        + "so the electrons and the geometry weren't checked",
      "a.xyz:13: error: unavailable setting: basis=6-31g* doesn't cover I3 (line 13)",
      "a.xyz:16: warning: short bond: H1 (line 16) and H2 (line 17) are 0.400 Å apart, "
        + "and a bond between them is usually 0.620 Å",
      "a.xyz:18: error: stray fragment: nothing else is bonded to He3 (line 18), "
        + "and the job has 2 fragments where fragments=1 is expected",
    ]
  })
}

test "atoms that nearly touch without a bond fail a job" with scenarios {
  with_tool(table_text, () => {
    head_on = xyz_job("{neutral} fragments=2", "F 0 0 -0.917\nH 0 0 0\nH 0 0 0.82\nF 0 0 1.737")
    bent = xyz_job("Bent water {neutral}", "O 0 0 0\nH 0 0.443 0.852\nH 0 -0.443 0.852")
    heap = xyz_job("charge=0 unpaired=1 fragments=2", "H 0 0 0\nH 0 0 0.1\nH 0 0 1.0")
    run = check_xyz(head_on + bent + heap)
    expect run.exit_code == 1
    expect run.stdout.lines() == [
      "a.xyz:4: warning: close contact: H2 (line 4) and H3 (line 5) are 0.820 Å apart, "
        + "and aren't bonded",
      "a.xyz:10: warning: close contact: H2 (line 10) and H3 (line 11) are 0.886 Å apart, "
        + "and aren't bonded",
      "a.xyz:14: error: overlap: H1 (line 14) and H2 (line 15) are 0.100 Å apart, "
        + "and a bond between them is usually 0.620 Å",
    ]
  })
}

test "a scan that breaks a bond passes with a range, if warnings are allowed" with scenarios {
  with_tool(table_text, () => {
    lengths = ["0.806", "0.807", "1.1994", "1.1996"]
    scan = lengths.map(length => xyz_job("{neutral} fragments=1-2", "H 0 0 0\nH 0 0 {length}"))
    run = check_xyz(scan.join(""), "--allow-warnings")
    expect run.exit_code == 0
    expect run.stdout.lines() == [
      "a.xyz:1: ok",
      "a.xyz:7: warning: close contact: H1 (line 7) and H2 (line 8) are 0.807 Å apart, "
        + "and aren't bonded",
      "a.xyz:5: ok",
      "a.xyz:11: warning: close contact: H1 (line 11) and H2 (line 12) are 1.199 Å apart, "
        + "and aren't bonded",
      "a.xyz:9: ok",
      "a.xyz:13: ok",
    ]
  })
}

test "a range that runs backward is a mistake in the file's format" with scenarios {
  with_tool(table_text, () => {
    expect check_xyz(xyz_job("{neutral} fragments=2-1", water))
      == unreadable("a.xyz:2: fragments must be a whole number, 1 or more, or a range such as 1-2")
  })
}

test "two molecules that have merged into one fail a job" with scenarios {
  with_tool(table_text, () => {
    merged = "{water}\nO 0 0 1.1173\nH 0.757 0 1.7033\nH -0.757 0 1.7033"
    apart = "{water}\nO 0 0 3.0173\nH 0.757 0 3.6033\nH -0.757 0 3.6033"
    options = "{neutral} fragments=2"
    text = xyz_job(options, merged) + xyz_job(options, apart)
    expect check_xyz(text) == CommandResult {
      exit_code: 1,
      stdout: "a.xyz:2: error: too few fragments: "
        + "the job has 1 fragment where fragments=2 is expected\na.xyz:9: ok\n",
    }
  })
}

test "fragments that merge in the wrong unit fail, even if warnings are allowed" with scenarios {
  with_tool(table_text, () => {
    options = "charge=-1 unpaired=0 fragments=2 units=bohr"
    text = xyz_job(options, "H 0 0 0\nH 0 0 0.74\nCl 0 0 3.5")
    run = check_xyz(text, "--allow-warnings")
    expect run.exit_code == 1
    expect run.stdout.lines() == [
      "a.xyz:2: error: too few fragments: the job has 1 fragment where fragments=2 is expected",
      "a.xyz:3: warning: short bond: H1 (line 3) and H2 (line 4) are 0.392 Å apart, "
        + "and a bond between them is usually 0.620 Å",
      "a.xyz:4: warning: overbonded atom: H2 (line 4) has 2 bonds where the table allows 1, "
        + "to H1 (line 3), Cl3 (line 5)",
    ]
  })
}

test "a job has to be within its range of fragments, at both ends" with scenarios {
  with_tool(table_text, () => {
    helium = "He 0 0 0\nHe 0 0 3\nHe 0 0 6"
    ranges = ["1-2", "4-5", "3-5", "4-4"]
    text = ranges.map(range => xyz_job("{neutral} fragments={range}", helium)).join("")
    run = check_xyz(text, each("", "--allow-warnings"))
    expect run.exit_code == 1
    expect run.stdout.lines() == [
      "a.xyz:5: error: stray fragment: nothing else is bonded to He3 (line 5), "
        + "and the job has 3 fragments where fragments=1-2 is expected",
      "a.xyz:7: error: too few fragments: the job has 3 fragments where fragments=4-5 is expected",
      "a.xyz:11: ok",
      "a.xyz:17: error: too few fragments: the job has 3 fragments where fragments=4 is expected",
    ]
  })
}

test "a table can't pretend to limit a job's units" with scenarios {
  with_tool("element H 1 0.31 1\nelement O 8 0.66 3\nsetting Units angstrom\n", () => {
    expect check_xyz(xyz_job(neutral, water)) == unreadable(
      "table:3: 'Units' can't be a setting, "
        + "since charge, unpaired, units and fragments are a job's own options"
    )
  })
}

test "a table can't have a setting whose kind has an =" with scenarios {
  with_tool("element H 1 0.31 1\nsetting units=angstrom only\n", () => {
    expect check_xyz(xyz_job(neutral, "H 0 0 0\nH 0 0 0.741"))
      == unreadable("table:2: 'units=angstrom' can't be a setting's kind, since it has an =")
  })
}

test "H2+ and Cr2 pass when they're written as README.md says" with scenarios {
  with_tool(table_text, () => {
    write_file("h2", xyz_job("charge=1 unpaired=1 fragments=2", "H 0 0 0\nH 0 0 1.057"))
    write_file("cr2", xyz_job(neutral, "Cr 0 0 0\nCr 0 0 1.679"))
    write_file("bohr", xyz_job("{neutral} units=bohr", "Cr 0 0 0\nCr 0 0 3.173"))
    expect run_command("-t table --allow-warnings h2 cr2").exit_code == 0
    expect run_command("-t table --allow-warnings bohr").exit_code == 1
  })
}

test "decks and XYZ files are checked in one run" with scenarios {
  with_tool(gaussian_table, () => {
    write_file(
      "water.gjf",
      "%nprocshared=8\n%chk=water.chk\n#P opt B3LYP/6-31G(d,p) geom=connectivity\n\n"
        + "Title Card Required\n\n0 1\n{water}\n\n 1 2 1.0 3 1.0\n 2\n 3\n\n",
    )
    write_file(
      "FROZEN.COM",
      "%mem=4GB\n\n#CCSD(T),IOp(3/33=1)\n Gen ! the basis is below\n\n"
        + "Water, charge=5 in a title\nmeans nothing\n\n0,1\nO12 -1 0.0 0.0 0.1173\n"
        + "! H 0.0 0.0 0.1173\nh2,0,0.0,0.7572,-0.4692\n1 0 -0.7572 -0.4692 ! by number\n\n"
        + "O H 0\nS 1 1.00 0.0\n 0.48D+00 1.0\n****\n\n",
    )
    write_file("water.xyz", xyz_job(neutral, water))
    run = run_command("--table table water.gjf FROZEN.COM water.xyz")
    expect run.exit_code == 0
    expect run.stdout.lines() == [
      "water.gjf:3: ok",
      "FROZEN.COM:3: ok",
      "water.xyz:1: ok",
    ]
  })
}

test "a deck's electron count is explained by its multiplicity" with scenarios {
  with_tool(gaussian_table, () => {
    jobs = ["0 2", "1 1", "9 4"].map(charge => water_job("pm6", charge))
    start = "error: impossible electron count: OH2 with charge"
    expect check_deck(linked(jobs)).stdout.lines() == [
      "a.gjf:5: {start} 0 has 10 electrons, so the multiplicity must be odd, not 2",
      "a.gjf:15: {start} 1 has 9 electrons, so the multiplicity must be even, not 1",
      "a.gjf:25: {start} 9 has 1 electron, so 3 can't be unpaired",
    ]
  })
}

test "a deck's settings are checked, and reported on its route's first line" with scenarios {
  with_tool(gaussian_table, () => {
    deck = "%mem=1GB\n" + water_job("opt\nrhf/sto-3g", "0 3")
    expect check_deck(deck).stdout.lines() == [
      "a.gjf:2: error: unavailable setting: method=rhf needs multiplicity 1",
      "a.gjf:8: error: unavailable setting: basis=sto-3g doesn't cover O1 (line 8)",
    ]
  })
}

test "a deck's jobs each need a method, a basis and a multiplicity that fits" with scenarios {
  methyl = "C 0.0 0.0 0.0\nH 1.079 0.0 0.0\nH -0.5395 0.9344 0.0\nH -0.5395 -0.9344 0.0"
  with_tool(gaussian_table, () => {
    deck = linked([
      deck_job("b3lyp/sto-3g", "0 1", methyl),
      deck_job("RHF/sto-3g", "0 3", "O7 0.0 0.0 0.0\nO8 0.0 0.0 1.208"),
      water_job("b3lyp/6-31g(p,d)"),
      water_job("b3lpy/gen", "0 2"),
      hydroxide,
    ])
    run = check_deck(deck)
    expect run.exit_code == 1
    expect run.stdout.lines() == [
      "a.gjf:5: error: impossible electron count: CH3 with charge 0 has 9 electrons, "
        + "so the multiplicity must be even, not 1",
      "a.gjf:12: error: unavailable setting: method=rhf needs multiplicity 1",
      "a.gjf:17: error: unavailable setting: basis=sto-3g doesn't cover O1 (line 17), "
        + "O2 (line 18)",
      "a.gjf:21: error: unavailable setting: the route has no basis from the table, "
        + "which has sto-3g, 6-31g(d,p), 6-31g*, cc-pvqz, gen, pm6",
      "a.gjf:31: error: unavailable setting: the route has no method from the table, "
        + "which has rhf, b3lyp, ccsd(t), pm6",
      "a.gjf:35: error: impossible electron count: OH2 with charge 0 has 10 electrons, "
        + "so the multiplicity must be odd, not 2",
      "a.gjf:41: ok",
    ]
  })
}

test "a route needs a method or a basis only if the table has one" with scenarios {
  kind = each("method", "basis", "solvent")
  with_tool("element H 1 0.31 1\nsetting {kind} a\nsetting {kind} b\n", () => {
    missing = "error: unavailable setting: the route has no {kind} from the table, which has a, b"
    expect check_deck("#\n\nHydrogen\n\n0 2\nH 0 0 0\n\n", "--allow-warnings")
      == if kind == "solvent" {
        CommandResult { stdout: "a.gjf:1: ok\n" }
      } else {
        CommandResult { exit_code: 1, stdout: "a.gjf:1: {missing}\n" }
      }
  })
}

test "a deck's unit mix-up is reported on its charge line" with scenarios {
  with_tool(gaussian_table, () => {
    deck = linked([
      "%chk=b\n" + deck_job("pm6 Units=(Deg,AU)", "0 1", water_in_bohr),
      deck_job("pm6", "0 1", water_in_bohr),
      water_job("pm6 units(bohr)"),
      "%chk=b\n# pm6 Geom=AllCheck\n\n",
    ])
    run = check_deck(deck)
    expect run.exit_code == 1
    expect run.stdout.lines() == [
      "a.gjf:2: ok",
      "a.gjf:16: error: unit mix-up: the coordinates are read as angstrom, "
        + "but every bond is plausible with units=bohr: O1 (line 17) and H2 (line 18) would be "
        + "0.958 Å apart, not 1.810 Å",
      "a.gjf:26: error: unit mix-up: the coordinates are read as bohr, "
        + "but every bond is plausible with units=angstrom: "
        + "O1 (line 27) and H2 (line 28) would be 0.958 Å apart, not 0.507 Å",
      "a.gjf:33: ok",
    ]
  })
}

test "each side of // needs its own method and basis" with scenarios {
  start = "a.gjf:1: error: unavailable setting:"
  no_method = "no method from the table, which has rhf, b3lyp, ccsd(t), pm6\n"
  no_basis = "no basis from the table, which has sto-3g, 6-31g(d,p), 6-31g*, cc-pvqz, gen, pm6\n"
  side = "{start} one side of // has"
  (route, stdout) = each(
    ("CCSD(T)/cc-pVQZZ//B3LYP/6-31G*", "{side} {no_basis}"),
    ("B3LPY/6-31G*//PM6", "{side} {no_method}"),
    ("CCSD(T)/cc-pVQZ//PM7", "{side} {no_method}{side} {no_basis}"),
    ("CCSD(T)/cc-pVQZZ//B3LYP/6-31GG*", "{start} the route has {no_basis}"),
  )
  with_tool(gaussian_table, () => {
    expect check_deck(water_job(route)) == CommandResult { exit_code: 1, stdout }
    for good in ["CCSD(T)/cc-pVQZ//PM6 SCF=Tight", "B3LYP/6-31G* Opt=(Tight//CalcFC)"] {
      expect check_deck(water_job(good)) == CommandResult { stdout: "a.gjf:1: ok\n" }
    }
  })
}
