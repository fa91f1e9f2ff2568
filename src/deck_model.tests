// Writes decks from generated steps, and compares each of their jobs with the XYZ job that it
// stands for. The writer keeps its own record of lines and sources, and shares no code with the
// reader.
import random
import ./checks
import ./decks
import ./jobs
import ./lines { Mistake }
import ./samples { pick }
import ./tables
import ./xyz

// What a job should be read as.
data Expected {
  checkpoint: Text = "",
  route_line: Int = 0,
  charge_line: Int = 0,
  atom_lines: List<Int> = [],
  atoms: List<Text> = [],
  charge: Text = "",
  unit: Text = "angstrom",
  fragments: Text = "1",
  settings: Text = "",
  has_typo: Bool = false,
}

type Writer { rng: random.Rng, rows: List<Text> = [], written: List<Expected> = [] }

// Returns the row's line.
fn Writer.add(edit self, row: Str) -> Int {
  if @rng.below(8) == 0 { @rows.push("! H 0.0 0.0 0.0") }
  @rows.push(row)
  @rows.size
}

// Writes a checkpoint's name in any of its spellings.
fn Writer.spell(edit self, name: Str) -> Text {
  "{pick(edit @rng, ["", "", "./", "././"])}{name}{pick(edit @rng, ["", ".chk"])}"
}

// Returns the route's line if the job has no source.
fn Writer.add_job(edit self) -> Int? {
  if not @written.is_empty() { _ = @add("--Link1--") }
  checkpoint = pick(edit @rng, ["", "a", "a", "a", "A"])
  old_checkpoint = pick(edit @rng, ["", "", "", "a", "A"])
  if checkpoint != "" { _ = @add("%Chk={@spell(checkpoint)}") }
  if old_checkpoint != "" { _ = @add("%OldChk={@spell(old_checkpoint)}") }

  geom = if @written.is_empty() {
    "Cartesian"
  } else {
    pick(edit @rng, ["Cartesian", "Check", "AllCheck"])
  }

  method = pick(edit @rng, ["b3lyp", "b3lyp", "b3lyp", "rhf", "rhf", "b3lpy"])
  basis = pick(edit @rng, ["gen", "gen", "gen", "6-31g(d,p)", "sto-3g", "sto3g"])
  unit = pick(edit @rng, ["angstrom", "angstrom", "bohr"])
  route_line = @add("#P {method}/{basis}")
  _ = @add("Geom={geom} Units({unit})")
  _ = @add("")

  var job = Expected { unit }
  if geom != "Cartesian" {
    name = if old_checkpoint == "" { checkpoint } else { old_checkpoint }
    job = copy @written.last_where(earlier => name != "" and earlier.checkpoint == name)
      else return route_line
  }

  if geom != "AllCheck" {
    _ = @add("Title")
    _ = @add("")
    (charge, unpaired) = (@rng.below(3) - 1, @rng.below(2))
    job.charge = "charge={charge} unpaired={unpaired}"
    job.charge_line = @add("{charge},{unpaired + 1}")
    if geom == "Cartesian" { @add_atoms(edit job) }
    _ = @add("")
  }

  if @rng.below(3) == 0 {
    job.fragments = pick(edit @rng, ["1", "2", "1-3"])
    _ = @add("1 2 1.0 ! fragments={job.fragments}")
  }

  settings = "method={method} basis={basis}"
  has_typo = method == "b3lpy" or basis == "sto3g"
  @written.push(Expected { ..job, checkpoint, route_line, settings, has_typo })
  none
}

fn Writer.add_atoms(edit self, edit job: Expected) {
  for at in 0..=@rng.below(3) {
    symbol = pick(edit @rng, ["H", "h", "O", "C", "C", "Xx"])
    z = "{at}.{pick(edit @rng, ["0", "2", "5", "9"])}"
    digits = pick(edit @rng, ["", "", "12", "3"])
    ghost = pick(edit @rng, ["", "", "", "", "-Bq", "-bq"])
    freeze_code = pick(edit @rng, ["", "", " 0", ",-1"])
    job.atoms.push("{symbol}{ghost} 0.0 0.0 {z}")
    job.atom_lines.push(@add("{symbol}{digits}{ghost}{freeze_code} 0.0,0.0 {z}"))
  }
}

test "a deck's job has its own lines, and the verdict of its XYZ job" {
  known = tables.parse(samples.gaussian_table)
  var passed = 0, later_steps = 0
  for seed in 0..1500 {
    var writer = Writer { rng: random.new(seed) }, unsourced: Int? = none
    for _ in 0..=seed % 5 {
      if unsourced is none { unsourced = writer.add_job() }
    }

    text = writer.rows.join("\n") + "\n"
    if unsourced is some(line) {
      _ = decks.parse(text, known) catch e {
        expect e.line == line
        continue
      }

      panic("a job with no source was accepted:\n{text}")
    }

    parsed = decks.parse(text, known)
    expect parsed.size == writer.written.size
    for at, job in parsed {
      if compare(job, writer.written[at], known) { passed += 1 }
      if job.atoms[0].line < job.line { later_steps += 1 }
    }
  }

  expect passed > 100 and later_steps > 300
}

// Returns whether the job passes, with warnings allowed.
fn compare(job: jobs.Job, wanted: Expected, known: tables.Table) -> Bool {
  expect (job.line, job.options.line) == (wanted.route_line, wanted.charge_line)
  expect job.atoms.map(atom => atom.line) == wanted.atom_lines

  options = "{wanted.charge} units={wanted.unit} fragments={wanted.fragments} {wanted.settings}"
  as_xyz = xyz.parse(samples.xyz_job(options, wanted.atoms.join("\n")))[0]
  found = checks.check_job(job, known)
  found_in_xyz = checks.check_job(as_xyz, known)
  expect found.size == found_in_xyz.size
  expect found.any(
    finding => finding is :missing_setting(_, missing) and missing.place == :whole_route
  ) == wanted.has_typo
  for allows_warnings in [false, true] {
    expect checks.passes(found, allows_warnings) == checks.passes(found_in_xyz, allows_warnings)
  }

  checks.passes(found, true)
}

test "a blank line before any atom is refused, wherever the job is in its deck" {
  known = tables.parse(samples.gaussian_table)
  for seed in 0..200 {
    var writer = Writer { rng: random.new(seed) }
    _ = writer.add_job()
    if writer.add_job() is not none { continue }
    for line in writer.written.flat_map(job => job.atom_lines) {
      var rows = copy writer.rows
      rows.insert(line - 1, "")
      expect decks.parse(rows.join("\n") + "\n", known) fails Mistake { .. }
    }
  }
}
