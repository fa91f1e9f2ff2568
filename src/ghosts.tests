// A ghost brings no electrons, and otherwise counts as its element.
import server/scenarios { CommandResult }
import ./main { check_deck, check_xyz, with_tool }
import ./samples { deck_job, findings_for, later_job, linked, neutral, water, xyz_job }

const ghost_table = """
  element H 1 0.31 1
  element O 8 0.66 3
  element Ne 10 0.58 0
  setting method mp2
  setting basis sto-3g H O
  setting basis cc-pvtz
  """

test "a ghost brings no electrons, and isn't in the formula" {
  atoms = "{water}\n{each("H", "1", "He", "o")}-{each("Bq", "bq", "BQ", "bQ")} 0 0 4"
  expect findings_for("charge=0 unpaired={each(0, 10)} fragments=2", atoms) == []

  start = "2: impossible electron count: OH2 with charge 0 has 10 electrons"
  expect findings_for("charge=0 unpaired=1 fragments=2", atoms)
    == ["{start}, so unpaired must be even, not 1"]
  expect findings_for("charge=0 unpaired=12 fragments=2", atoms)
    == ["{start}, so 12 can't be unpaired"]
}

test "a job of only ghosts has only the electrons of its charge" {
  expect findings_for(each(neutral, "charge=-1 unpaired=1"), "H-Bq 0 0 0") == []
  expect findings_for("charge=1 unpaired=0", "H-Bq 0 0 0")
    == ["2: impossible electron count: a job of only ghosts with charge 1 would have -1 electrons"]
}

test "a ghost hydroxyl doesn't change the multiplicity, in a later step either" with scenarios {
  ghosts = "O4-Bq 2.910 0.000 0.000\nH5-Bq 3.880 0.000 0.000"
  with_tool(ghost_table, () => {
    deck = linked([
      "%chk=a\n" + deck_job("MP2/STO-3G", "0 1 ! fragments=2", "{water}\n{ghosts}"),
      "%chk=a\n" + later_job("0 2", "MP2/STO-3G Geom=Check"),
    ])
    expect check_deck(deck).stdout.lines() == [
      "a.gjf:2: ok",
      "a.gjf:19: error: impossible electron count: OH2 with charge 0 has 10 electrons, "
        + "so the multiplicity must be odd, not 2",
    ]
  })
}

test "a ghost water is a fragment of its own" with scenarios {
  with_tool(ghost_table, () => {
    pair = "{water}\nO-Bq 2.910 0.000 0.000\nH-Bq 3.250 -0.470 0.760\n1-bq 3.250 -0.470 -0.760"
    text = xyz_job("{neutral} fragments=2", pair) + xyz_job(neutral, pair)
    run = check_xyz(text)
    expect run.exit_code == 1
    expect run.stdout.lines() == [
      "a.xyz:1: ok",
      "a.xyz:14: error: stray fragment: nothing else is bonded to O4-Bq (line 14), "
        + "H5-Bq (line 15), H6-Bq (line 16), and the job has 2 fragments where fragments=1 "
        + "is expected",
    ]
  })
}

test "a ghost can overlap an atom" with scenarios {
  with_tool(ghost_table, () => {
    text = xyz_job(neutral, "Ne 0.0 0.0 0.0\nNe-Bq 0.0 0.0 0.31")
    expect check_xyz(text) == CommandResult {
      exit_code: 1,
      stdout: "a.xyz:3: error: overlap: Ne1 (line 3) and Ne2-Bq (line 4) are 0.310 Å apart, "
        + "and a bond between them is usually 1.160 Å\n",
    }
  })
}

test "a ghost can be in close contact with an atom" with scenarios {
  with_tool(ghost_table, () => {
    atoms = "H 0.0 0.0 0.0\nH 0.0 0.0 0.74\nH-Bq 0.0 0.0 1.84\nH-Bq 0.0 0.0 2.58"
    expect check_xyz(xyz_job("{neutral} fragments=2", atoms)) == CommandResult {
      exit_code: 1,
      stdout: "a.xyz:4: warning: close contact: H2 (line 4) and H3-Bq (line 5) are 1.100 Å apart, "
        + "and aren't bonded\n",
    }
  })
}

test "a deck's ghosts pass, and so does a later step that takes them along" with scenarios {
  ghosts = "O4-Bq 2.910 0.000 0.000\nh-bq 0 3.250 -0.470 0.760\n1-BQ 3.250 -0.470 -0.760"
  with_tool(ghost_table, () => {
    deck = linked([
      "%chk=a.chk\n" + deck_job("MP2/STO-3G", "0 1 ! fragments=2", "{water}\n{ghosts}"),
      "%chk=a.chk\n# MP2/cc-pVTZ Geom=AllCheck\n\n",
    ])
    expect check_deck(deck) == CommandResult { stdout: "a.gjf:2: ok\na.gjf:16: ok\n" }
  })
}

test "a setting has to cover a ghost's element too" {
  expect findings_for("{neutral} basis=cc-pvdz fragments=2", "Ar 0 0 0\nKr-Bq 0 0 4") == []
  expect findings_for("{neutral} basis=cc-pvdz fragments=2", "Ar 0 0 0\nXe-Bq 0 0 4")
    == ["4: unavailable setting: basis=cc-pvdz doesn't cover Xe2-Bq (line 4)"]
}

test "a later step's basis has to cover its source's ghosts" with scenarios {
  with_tool(ghost_table, () => {
    deck = linked([
      "%chk=a.chk\n" + deck_job("MP2/cc-pVTZ", "0 1 ! fragments=2", "Ne-Bq 0.0 0.0 3.2\n{water}"),
      "%chk=a.chk\n# MP2/STO-3G Geom=AllCheck\n\n",
    ])
    run = check_deck(deck)
    expect run.exit_code == 1
    expect run.stdout.lines() == [
      "a.gjf:2: ok",
      "a.gjf:7: error: unavailable setting: basis=sto-3g doesn't cover Ne1-Bq (line 7)",
    ]
  })
}

test "anything but an element and then -Bq is unknown, and is quoted as it was written" {
  name =
    each("Bq", "-Bq", "xX-bQ", "92-Bq", "O4-Bq", "O-Bq4", "O-Bq-Bq", "O--Bq", "OBq", "O-", "é-Bq")
  expect findings_for(neutral, "{name} 0 0 0") == [
    "3: atom 1 is '{name}', which isn't in the table, "
      + "so the electrons and the geometry weren't checked",
  ]
}

test "a bare Bq and an unknown element's ghost are unknown elements" with scenarios {
  with_tool(ghost_table, () => {
    name = each("Xx-Bq", "xx5-bq")
    rest = "which isn't in the table, so the electrons and the geometry weren't checked"
    deck = deck_job("MP2/STO-3G", "0 1", "{water}\nBq 0.0 0.0 3.0\n{name} 0.0 0.0 6.0")
    run = check_deck(deck)
    expect run.exit_code == 1
    expect run.stdout.lines()
      == ["a.gjf:9: error: atom 4 is 'Bq', {rest}", "a.gjf:10: error: atom 5 is '{name}', {rest}"]
  })
}
