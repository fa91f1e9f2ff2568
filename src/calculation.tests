import server/scenarios { CommandResult }
import ./main { check_deck, check_xyz, with_tool }
import ./samples {
  deck_job, findings_for, gaussian_table, hydroxide, linked, neutral, water, water_job, xyz_job,
}
import ./tables
import ./xyz

test "a setting has to be in the table" {
  expect findings_for("{neutral} Method=B3LYP basis=6-31G*", water) == []
  expect findings_for("{neutral} basis=b3lyp", water) == [
    "2: unavailable setting: basis=b3lyp isn't in the table, "
      + "which has sto-3g, 6-31g*, cc-pvdz, def2-svp, def2-tzvp",
  ]
}

test "a misspelled option isn't ignored" {
  expect findings_for("{neutral} unit=bohr", water)
    == ["2: unavailable setting: unit=bohr isn't in the table, which has no unit settings"]
}

test "a closed-shell method can't have unpaired electrons" {
  expect findings_for("{neutral} method=rhf", water) == []
  expect findings_for("charge=1 unpaired=1 method=uhf", water) == []
  expect findings_for("charge=1 unpaired=1 method=rhf", water)
    == ["2: unavailable setting: method=rhf needs unpaired=0"]
}

test "a setting has to cover every atom" {
  expect findings_for("{neutral} basis=cc-pvdz", "{each("Ar", "Ca", "Kr")} 0 0 0") == []
  expect findings_for("charge=0 unpaired=1 basis=cc-pvdz", "Cl 0 0 0\nK 0 0 2.7\nI 0 0 -2.3")
    == ["4: unavailable setting: basis=cc-pvdz doesn't cover K2 (line 4), I3 (line 5)"]
}

test "settings are still checked when an element is unknown" {
  expect findings_for("{neutral} basis=none", "Xx 0 0 0").size == 2
}

test "findings about settings and an unknown element come in line order" with scenarios {
  with_tool(gaussian_table, () => {
    run = check_xyz(xyz_job("charge=0 unpaired=1 unit=bohr basis=sto-3g", "Xx 0 0 0\nO 0 0 0"))
    expect run.exit_code == 1
    expect run.stdout.lines() == [
      "a.xyz:2: error: unavailable setting: unit=bohr isn't in the table, "
        + "which has no unit settings",
      "a.xyz:3: error: atom 1 is 'Xx', which isn't in the table, "
        + "so the electrons and the geometry weren't checked",
      "a.xyz:4: error: unavailable setting: basis=sto-3g doesn't cover O2 (line 4)",
    ]
  })
}

// Each bit says whether a letter is a capital.
fn in_any_case(word: Str, capitals: u16) -> Text {
  List
    .filled_by(word.size, at => {
      letter = word[at..at + 1]
      if (capitals >> at) & 1 == 1 { letter.upper_ascii() } else { letter.lower_ascii() }
    })
    .join("")
}

test "a table is accepted only if its setting binds a job that asks for it" (capitals: u16) {
  options = "charge=0 unpaired=1 units=bohr fragments=1 method=hf unit=bohr charges=esp"
  job = xyz.parse(xyz_job(options, "H 0 0 0"))[0]
  (kind, some(name)) = options.words().list()[each(0..7)].cut('=') else panic("it's an option")
  line = "setting {in_any_case(kind, capitals)} {name} closed-shell"
  known = tables.parse("element H 1 0.31 1\n{line}") catch e {
    expect e.line == 2 and e.message.contains(in_any_case(kind, capitals))
    expect not job.options.settings().any(setting => setting.kind == kind)
    return
  }

  expect problems([], job.options, known).has(:needs_closed_shell(2, Setting { kind, name }))
}

test "a deck's settings are checked, and reported on its route's first line" with scenarios {
  with_tool(gaussian_table, () => {
    deck = "%mem=1GB\n" + water_job("opt\nrhf/sto-3g", "0 3")
    expect check_deck(deck).stdout.lines() == [
      "a.gjf:2: error: unavailable setting: method=rhf needs multiplicity 1",
      "a.gjf:8: error: unavailable setting: basis=sto-3g doesn't cover O1 (line 8)",
    ]
  })
}

test "a deck's jobs each need a method, a basis and a multiplicity that fits" with scenarios {
  methyl = "C 0.0 0.0 0.0\nH 1.079 0.0 0.0\nH -0.5395 0.9344 0.0\nH -0.5395 -0.9344 0.0"
  with_tool(gaussian_table, () => {
    deck = linked([
      deck_job("b3lyp/sto-3g", "0 1", methyl),
      deck_job("RHF/sto-3g", "0 3", "O7 0.0 0.0 0.0\nO8 0.0 0.0 1.208"),
      water_job("b3lyp/6-31g(p,d)"),
      water_job("b3lpy/gen", "0 2"),
      hydroxide,
    ])
    run = check_deck(deck)
    expect run.exit_code == 1
    expect run.stdout.lines() == [
      "a.gjf:5: error: impossible electron count: CH3 with charge 0 has 9 electrons, "
        + "so the multiplicity must be even, not 1",
      "a.gjf:12: error: unavailable setting: method=rhf needs multiplicity 1",
      "a.gjf:17: error: unavailable setting: basis=sto-3g doesn't cover O1 (line 17), "
        + "O2 (line 18)",
      "a.gjf:21: error: unavailable setting: the route has no basis from the table, "
        + "which has sto-3g, 6-31g(d,p), 6-31g*, cc-pvqz, gen, pm6",
      "a.gjf:31: error: unavailable setting: the route has no method from the table, "
        + "which has rhf, b3lyp, ccsd(t), pm6",
      "a.gjf:35: error: impossible electron count: OH2 with charge 0 has 10 electrons, "
        + "so the multiplicity must be odd, not 2",
      "a.gjf:41: ok",
    ]
  })
}

test "a route needs a method or a basis only if the table has one" with scenarios {
  kind = each("method", "basis", "solvent")
  with_tool("element H 1 0.31 1\nsetting {kind} a\nsetting {kind} b\n", () => {
    missing = "error: unavailable setting: the route has no {kind} from the table, which has a, b"
    expect check_deck("#\n\nHydrogen\n\n0 2\nH 0 0 0\n\n", "--allow-warnings")
      == if kind == "solvent" {
        CommandResult { stdout: "a.gjf:1: ok\n" }
      } else {
        CommandResult { exit_code: 1, stdout: "a.gjf:1: {missing}\n" }
      }
  })
}

test "each side of // needs its own method and basis" with scenarios {
  start = "a.gjf:1: error: unavailable setting:"
  no_method = "no method from the table, which has rhf, b3lyp, ccsd(t), pm6\n"
  no_basis = "no basis from the table, which has sto-3g, 6-31g(d,p), 6-31g*, cc-pvqz, gen, pm6\n"
  side = "{start} one side of // has"
  (route, stdout) = each(
    ("CCSD(T)/cc-pVQZZ//B3LYP/6-31G*", "{side} {no_basis}"),
    ("B3LPY/6-31G*//PM6", "{side} {no_method}"),
    ("CCSD(T)/cc-pVQZ//PM7", "{side} {no_method}{side} {no_basis}"),
    ("CCSD(T)/cc-pVQZZ//B3LYP/6-31GG*", "{start} the route has {no_basis}"),
  )
  with_tool(gaussian_table, () => {
    expect check_deck(water_job(route)) == CommandResult { exit_code: 1, stdout }
    for good in ["CCSD(T)/cc-pVQZ//PM6 SCF=Tight", "B3LYP/6-31G* Opt=(Tight//CalcFC)"] {
      expect check_deck(water_job(good)) == CommandResult { stdout: "a.gjf:1: ok\n" }
    }
  })
}

test "a setting on two sides is checked once, and an empty side lacks both kinds" with scenarios {
  deck = linked([
    deck_job("RHF/STO-3G//RHF/STO-3G", "0 2", "H 0 0 0"),
    deck_job("PM6//", "0 2", "H 0 0 0"),
    deck_job("PM6\n//RHF/STO-3G//PM6", "0 1", "H 0 0 0\nH 0 0 0.74"),
  ])
  side = "a.gjf:9: error: unavailable setting: one side of // has no"
  with_tool(gaussian_table, () => {
    run = check_deck(deck)
    expect run.exit_code == 1
    expect run.stdout.lines() == [
      "a.gjf:1: error: unavailable setting: method=rhf needs multiplicity 1",
      "{side} method from the table, which has rhf, b3lyp, ccsd(t), pm6",
      "{side} basis from the table, which has sto-3g, 6-31g(d,p), 6-31g*, cc-pvqz, gen, pm6",
      "a.gjf:17: ok",
    ]
  })
}
