import ./jobs
import ./samples { findings_for, neutral, water }
import ./tables

test "a setting has to be in the table" {
  expect findings_for("{neutral} Method=B3LYP basis=6-31G*", water) == []
  expect findings_for("{neutral} basis=b3lyp", water) == [
    "2: unavailable setting: basis=b3lyp isn't in the table, "
      + "which has sto-3g, 6-31g*, cc-pvdz, def2-svp, def2-tzvp",
  ]
}

test "a misspelled option isn't ignored" {
  expect findings_for("{neutral} unit=bohr", water)
    == ["2: unavailable setting: unit=bohr isn't in the table, which has no unit settings"]
}

test "a closed-shell method can't have unpaired electrons" {
  expect findings_for("{neutral} method=rhf", water) == []
  expect findings_for("charge=1 unpaired=1 method=uhf", water) == []
  expect findings_for("charge=1 unpaired=1 method=rhf", water)
    == ["2: unavailable setting: method=rhf needs unpaired=0"]
}

test "a setting has to cover every atom" {
  expect findings_for("{neutral} basis=cc-pvdz", "{each("Ar", "Ca", "Kr")} 0 0 0") == []
  expect findings_for("charge=0 unpaired=1 basis=cc-pvdz", "Cl 0 0 0\nK 0 0 2.7\nI 0 0 -2.3")
    == ["4: unavailable setting: basis=cc-pvdz doesn't cover K2 (line 4), I3 (line 5)"]
}

test "settings are still checked when an element is unknown" {
  expect findings_for("{neutral} basis=none", "Xx 0 0 0").size == 2
}

// Each bit says whether a letter is a capital.
fn in_any_case(word: Str, capitals: u16) -> Text {
  List
    .filled_by(word.size, at => {
      letter = word[at..at + 1]
      if (capitals >> at) & 1 == 1 { letter.upper_ascii() } else { letter.lower_ascii() }
    })
    .join("")
}

test "a table is accepted only if its setting binds a job that asks for it" (capitals: u16) {
  options = "charge=0 unpaired=1 units=bohr fragments=1 method=hf unit=bohr charges=esp"
  job = jobs.parse(samples.xyz_job(options, "H 0 0 0"))[0]
  (kind, some(name)) = options.words().list()[each(0..7)].cut('=') else panic("it's an option")
  line = "setting {in_any_case(kind, capitals)} {name} closed-shell"
  known = tables.parse("element H 1 0.31 1\n{line}") catch e {
    expect e.line == 2 and e.message.contains(in_any_case(kind, capitals))
    expect not job.options.settings.any(setting => setting.kind == kind)
    return
  }

  expect problems([], job.options, known).has(:needs_closed_shell(2, Setting { kind, name }))
}
