import server/scenarios
import ./decks
import ./main { check_deck, check_xyz, with_tool }
import ./samples {
  findings_for, gaussian_table, linked, neutral, table_text, water, water_job, xyz_job,
}
import ./tables
import ./xyz

test "possible electron counts pass" {
  expect findings_for("charge=0 unpaired={each(0, 2, 10)}", water) == []
  expect findings_for("charge={each(-1, 1)} unpaired=1", water) == []
  expect findings_for("charge=1 unpaired=0", "H 0 0 0") == []
}

test "an impossible electron count is explained" {
  start = "2: impossible electron count: OH2 with charge"
  expect findings_for("charge=0 unpaired=1", water)
    == ["{start} 0 has 10 electrons, so unpaired must be even, not 1"]
  expect findings_for("charge=-1 unpaired=0", water)
    == ["{start} -1 has 11 electrons, so unpaired must be odd, not 0"]
  expect findings_for("charge=9 unpaired=3", water)
    == ["{start} 9 has 1 electron, so 3 can't be unpaired"]
  expect findings_for("charge=12 unpaired=0", water) == ["{start} 12 would have -2 electrons"]
}

test "a deck's electron count is explained by its multiplicity" with scenarios {
  with_tool(gaussian_table, () => {
    jobs = ["0 2", "1 1", "9 4"].map(charge => water_job("pm6", charge))
    start = "error: impossible electron count: OH2 with charge"
    expect check_deck(linked(jobs)).stdout.lines() == [
      "a.gjf:5: {start} 0 has 10 electrons, so the multiplicity must be odd, not 2",
      "a.gjf:15: {start} 1 has 9 electrons, so the multiplicity must be even, not 1",
      "a.gjf:25: {start} 9 has 1 electron, so 3 can't be unpaired",
    ]
  })
}

test "too few electrons fail each job that has them, and no other" with scenarios {
  jobs = [
    xyz_job("charge=12 unpaired=0", water),
    xyz_job("charge=9 unpaired=3", water),
    xyz_job("charge=1 unpaired=0", "H-Bq 0 0 0"),
    xyz_job(neutral, "H-Bq 0 0 0"),
  ]
  start = "error: impossible electron count:"
  with_tool(table_text, () => {
    run = check_xyz(jobs.join(""))
    expect run.exit_code == 1
    expect run.stdout.lines() == [
      "a.xyz:2: {start} OH2 with charge 12 would have -2 electrons",
      "a.xyz:7: {start} OH2 with charge 9 has 1 electron, so 3 can't be unpaired",
      "a.xyz:12: {start} a job of only ghosts with charge 1 would have -1 electrons",
      "a.xyz:14: ok",
    ]
  })
}

test "an extreme charge doesn't overflow" {
  expect findings_for("charge=-9223372036854775808 unpaired=1", water)[0]
    .contains("has 9223372036854775818 electrons")
}

test "every unknown element is named, and nothing is said about the rest" {
  rest = "which isn't in the table, so the electrons and the geometry weren't checked"
  expect findings_for("charge=0 unpaired=1", "Xx 0 0 0\nO 0 0 1\n92 0 0 1")
    == ["3: atom 1 is 'Xx', {rest}", "5: atom 3 is '92', {rest}"]
}

test "real molecules pass, from the shortest bonds to the longest" {
  atoms = each(
    "N 0 0 0\nN 0 0 1.098",
    "F 0 0 0\nF 0 0 1.412",
    "Ti 0 0 0\nO 0 0 1.62",
    "Na 0 0 0\nCl 0 0 2.361",
    "H 0 0 -1.665\nC 0 0 -0.602\nC 0 0 0.602\nH 0 0 1.665",
    "S 0 0 0\nF 1.56 0 0\nF -1.56 0 0\nF 0 1.56 0\nF 0 -1.56 0\nF 0 0 1.56\nF 0 0 -1.56",
  )
  expect findings_for(neutral, atoms) == []
}

// Changes one byte, or cuts the file there.
fn damaged(text: Str, position: u16, new_byte: u8?) -> Text {
  var bytes = copy text.bytes
  at = Int(position) % bytes.size
  if new_byte is some(byte) { bytes[at] = byte } else { bytes.truncate(at) }
  bytes.utf8_lossy()
}

test "a damaged job or table is refused or checked, with no panic" (position: u16, new_byte: u8?) {
  var job_text = xyz_job("charge=-1 unpaired=1 units=nm fragments=1-2 basis=b", water)
  var table_contents = "element H 1 0.31 1\nelement O 8 0.66 3\nsetting basis b H-O closed-shell\n"
  if each(true, false) {
    job_text = damaged(job_text, position, new_byte)
  } else {
    table_contents = damaged(table_contents, position, new_byte)
  }

  known = tables.parse(table_contents) catch _ { return }
  parsed = xyz.parse(job_text) catch _ { return }
  for finding in check_job(parsed[0], known) {
    expect 2 <= finding.line() <= 5 and not finding.message(:xyz).is_empty()
  }
}

test "a damaged deck is refused or checked, with no panic" (position: u16, new_byte: u8?) {
  deck = "%chk=w\n# rhf/sto-3g units=(au) ! fragments=1-2\n\nWater\n\n0 3\n{water}\n\n"
    + "--Link1--\n%chk=w\n# pm6 geom=check\n\nIon\n\n1 2\n\n"
  text = damaged(deck, position, new_byte)
  known = tables.parse(gaussian_table)
  parsed = decks.parse(text, known) catch e {
    expect 1 <= e.line <= max(text.lines().size, 1)
    return
  }

  for job in parsed {
    for finding in check_job(job, known) {
      expect 1 <= finding.line() <= text.lines().size
      expect not finding.message(job.options.format).is_empty()
    }
  }
}
