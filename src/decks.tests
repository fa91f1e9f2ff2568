import server/scenarios { run_command, write_file }
import ./main { check_deck, with_tool }
import ./samples {
  deck_job, deck_outcome, gaussian_table, hydroxide, later_job, linked, point, two_steps, water_job,
}

fn jobs_in(text: Str) -> List<Job> { parse(text, samples.example_table) }

fn lines_of(job: Job) -> List<Int> {
  var found: List<Int> = [job.line, job.options.line]
  for atom in job.atoms { found.push(atom.line) }
  found
}

test "a deck is known by the end of its name" {
  expect is_deck(each("a.gjf", "jobs/a.com", "A.GJF", "a.xyz.Com"))
  expect not is_deck(each("a.xyz", "gjf", "dotcom", "a.gjf.xyz", "a.com/job"))
}

test "a job is read with its line numbers" {
  [job] = jobs_in(hydroxide) else panic("there's one job")
  expect (job.line, job.options.line, job.options.charge, job.options.unpaired) == (1, 5, -1, 0)
  expect job.atoms == [
    AtomLine { symbol: "O", line: 6, position: point("0", "0", "0") },
    AtomLine { symbol: "H", line: 7, position: point("0", "0", "0.96") },
  ]
}

test "a byte-order mark, indents and Windows line endings make no difference" {
  expect jobs_in("\u{feff} " + hydroxide.replace("\n", "\t\r\n ")) == jobs_in(hydroxide)
}

test "a comment may come before any line" {
  commented = hydroxide.lines().map(row => "! H 0.0 0.0 0.0\n{row}\n").join("")
  expect jobs_in(commented).map(job => lines_of(job)) == [[2, 10, 12, 14]]
}

test "a title is free text" {
  title = each("0 1", "H 0.0 0.0 0.0", "# rhf", "%chk=a")
  expect lines_of(jobs_in(hydroxide.replace("Hydroxide", "{title}\nand more"))[0]) == [1, 6, 7, 8]
}

test "--Link1-- begins another job, after whatever is skipped" {
  parsed = jobs_in("\n%mem=1GB\n\n{hydroxide}1 2 1.0\n\nO 0\n--link1--\n\n%mem=2GB\n{hydroxide}")
  expect parsed.map(job => lines_of(job)) == [[4, 8, 9, 10], [18, 22, 23, 24]]
}

test "a deck that's cut short at any line is refused" {
  rows = "{hydroxide}--Link1--\n{hydroxide}".lines()
  kept = each(1..17)
  answer = deck_outcome(rows[..kept].join("\n") + "\n")
  expect if kept == 8 { answer == "accepted" } else { answer.starts_with("{kept}: the file ends") }
}

test "each part of a job has to be in its place" {
  expect deck_outcome("") == "1: the file has no jobs"
  expect deck_outcome("{each("Water", "--Link1--")}\n{hydroxide}")
    == "1: expected a route, which begins with #"
  expect deck_outcome("{hydroxide}--Link1--\n--Link1--\n{hydroxide}")
    == "10: expected a route, which begins with #"
  expect deck_outcome(hydroxide.replace("Hydroxide", "! Hydroxide")) == "4: expected a title"
  expect deck_outcome(hydroxide.replace("-1 1", "\n-1 1"))
    == "5: expected the charge and the multiplicity, as in '0 1'"
  expect deck_outcome("# pm6\n\nNothing\n\n0 1\n\n") == "6: expected an atom, as 'SYMBOL X Y Z'"
}

test "--Link1-- doesn't stand in for a blank line" {
  (kept, section) = each((1, "the route"), (3, "the title"), (7, "the atoms"))
  expect deck_outcome(hydroxide.lines()[..kept].join("\n") + "\n--Link1--\n{hydroxide}")
    == "{kept + 1}: expected a blank line after {section}"
}

fn fragments_in(text: Str) -> List<Text> { jobs_in(text).map(job => "{job.options.fragments}") }

test "a comment on any of a job's lines may give its fragments" {
  var rows = "{hydroxide}\n--Link1--\n{hydroxide}\n".lines().map(row => "{row}")
  at = each(0..19)
  comment = "!{each("", " charge=5 so ")}Fragments=2-3"
  rows[at] += if rows[at].is_empty() { "\n{comment}" } else { comment }
  expect fragments_in(rows.join("\n") + "\n") == if at < 9 { ["2-3", "1"] } else { ["1", "2-3"] }
}

test "only a comment's whole word gives the fragments" {
  expect fragments_in(hydroxide.replace(each("pm6", "Hydroxide"), "fragments=2")) == ["1"]
  expect fragments_in("! two fragments, nofragments=2\n{hydroxide}") == ["1"]
}

test "fragments are given once, as a count or a range" {
  expect deck_outcome("{hydroxide}! fragments={each("", "0", "2-1", "two", "2,")}")
    == "9: fragments must be a whole number, 1 or more, or a range such as 1-2"
  expect deck_outcome("! fragments=2\n{hydroxide}! fragments=2") == "10: fragments is given twice"
}

test "a later step has its source's atoms, unit and fragments, but its own settings" {
  first = "%chk=w ! fragments=2\n{hydroxide.replace("pm6", "rhf units=au")}"
  second = "%OldChk = w\n%chk=x\n# uhf geom=check units=ang\n\nRadical\n\n0 2\n\n"
  parsed = jobs_in("{first}--Link1--\n{second}--Link1--\n%chk=x\n# geom=allcheck\n\n")
  expect parsed.map(job => lines_of(job)) == [[2, 6, 7, 8], [13, 17, 7, 8], [21, 17, 7, 8]]
  expect parsed.map(job => (job.options.charge, job.options.unpaired)) == [(-1, 0), (0, 1), (0, 1)]
  expect parsed.map(job => "{job.options.settings()}") == ["[method=rhf]", "[method=uhf]", "[]"]
  for job in parsed {
    expect job.atoms == parsed[0].atoms
    expect job.options.unit == :bohr and job.options.fragments.low == 2
  }
}

test "a later step lists no atoms" {
  check = "%chk=w\n# geom=check\n\nTitle\n\n0 2\n"
  expect deck_outcome(two_steps("{check}H 0 0 0\n\n"))
    == "17: expected a blank line, since a job with Geom=Check lists no atoms"
  expect deck_outcome(two_steps("{check}\nH 0.0 0.0 0.0\n\n"))
    .starts_with("18: this atom would be lost")
  expect deck_outcome(two_steps("%chk=w\n{hydroxide.replace("pm6", "geom=allcheck")}"))
    .starts_with("17: this atom would be lost")
}

test "a later step ends with a blank line too" {
  expect deck_outcome(two_steps("%chk=w\n# geom=allcheck\n"))
    == "12: the file ends without a blank line after the route"
  expect deck_outcome(two_steps("%chk=w\n# geom=check\n\nTitle\n\n0 2\n"))
    == "16: the file ends without a blank line after the charge and the multiplicity"
}

test "a later step is checked in full, on the lines of its source" with scenarios {
  with_tool(gaussian_table, () => {
    deck = linked([
      "%chk=w.chk\n" + water_job("b3lyp/gen opt"),
      "%chk=h.chk\n" + deck_job("b3lyp/gen opt", "0 1", "H 0.0 0.0 0.0\nH 0.0 0.0 0.741"),
      "%OldChk=w.chk\n%Chk=h.chk\n" + later_job("1 1", "b3lyp/gen Geom=Check Guess=Read"),
      "%chk=h.chk\n# b3lyp/sto-3g Geom(AllCheck) freq\n\n",
      "%chk=w.chk\n" + later_job("1 2", "b3lyp/gen geom=(checkpoint,newdefinition)"),
    ])
    run = check_deck(deck)
    expect run.exit_code == 1
    expect run.stdout.lines() == [
      "a.gjf:2: ok",
      "a.gjf:13: ok",
      "a.gjf:28: error: impossible electron count: OH2 with charge 1 has 9 electrons, "
        + "so the multiplicity must be even, not 1",
      "a.gjf:7: error: unavailable setting: basis=sto-3g doesn't cover O1 (line 7)",
      "a.gjf:28: error: impossible electron count: OH2 with charge 1 has 9 electrons, "
        + "so the multiplicity must be even, not 1",
      "a.gjf:36: ok",
    ]
  })
}

test "a later step keeps its source's fragments, unless it gives its own" with scenarios {
  pair = "H 0.0 0.0 0.0\nH 0.0 0.0 0.741\nH 0.0 0.0 1.841\nH 0.0 0.0 2.582"
  with_tool(gaussian_table, () => {
    deck = linked([
      "! two molecules, so fragments=2\n%chk=p\n" + deck_job("pm6", "0 1", pair),
      "%chk=p\n# pm6 geom=allcheck\n\n",
      "%chk=p\n" + later_job("0 1", "pm6 geom=check ! fragments=3-4"),
      "# pm6\n\nNot a comment: fragments=2\n\n0 2\nH 0.0 0.0 0.0\nH 0.0 0.0 0.741\nH 0.0 0.0 4.0\n\n",
    ])
    run = check_deck(deck, "--allow-warnings")
    expect run.exit_code == 1
    expect run.stdout.lines() == [
      "a.gjf:9: warning: close contact: H2 (line 9) and H3 (line 10) are 1.100 Å apart, "
        + "and aren't bonded",
      "a.gjf:3: ok",
      "a.gjf:9: warning: close contact: H2 (line 9) and H3 (line 10) are 1.100 Å apart, "
        + "and aren't bonded",
      "a.gjf:15: ok",
      "a.gjf:9: warning: close contact: H2 (line 9) and H3 (line 10) are 1.100 Å apart, "
        + "and aren't bonded",
      "a.gjf:23: error: too few fragments: the job has 2 fragments where fragments=3-4 "
        + "is expected",
      "a.gjf:33: error: stray fragment: nothing else is bonded to H3 (line 33), "
        + "and the job has 2 fragments where fragments=1 is expected",
    ]
  })
}

test "any other layout is a mistake in the deck's format" with scenarios {
  with_tool(gaussian_table, () => {
    write_file("zmatrix.gjf", deck_job("pm6", "0 1", "O\nH 1 0.96\nH 1 0.96 2 104.5"))
    write_file("unended.gjf", water_job().trim_suffix("\n"))
    write_file("untitled.gjf", water_job().replace("Title\n\n", ""))
    write_file("zero.gjf", water_job(charge: "0 0"))
    write_file("spaced.gjf", water_job("pm6 units = au"))
    write_file("source.gjf", linked(["%chk=w\n{water_job()}", "%chk=W\n# pm6 geom=allcheck\n\n"]))
    run = run_command(
      "--table table zmatrix.gjf unended.gjf untitled.gjf zero.gjf spaced.gjf source.gjf"
    )
    expect run.exit_code == 2
    expect run.stdout.lines() == []
    expect run.stderr.lines() == [
      "molcheck: zmatrix.gjf:6: expected an atom, as 'SYMBOL X Y Z'",
      "molcheck: unended.gjf:8: the file ends without a blank line after the atoms",
      "molcheck: untitled.gjf:7: the file ends without the charge and the multiplicity, "
        + "as in '0 1'",
      "molcheck: zero.gjf:5: the multiplicity must be a whole number, 1 or more",
      "molcheck: spaced.gjf:1: Units needs an option, as in Units=AU",
      "molcheck: source.gjf:13: no earlier job has %chk=W, so this one has no atoms",
    ]
  })
}
