import ./samples { deck_outcome, hydroxide, point }

fn jobs_in(text: Str) -> List<Job> { parse(text, samples.example_table) }

fn lines_of(job: Job) -> List<Int> {
  var found: List<Int> = [job.line, job.options.line]
  for atom in job.atoms { found.push(atom.line) }
  found
}

test "a deck is known by the end of its name" {
  expect is_deck(each("a.gjf", "jobs/a.com", "A.GJF", "a.xyz.Com"))
  expect not is_deck(each("a.xyz", "gjf", "dotcom", "a.gjf.xyz", "a.com/job"))
}

test "a job is read with its line numbers" {
  [job] = jobs_in(hydroxide) else panic("there's one job")
  expect (job.line, job.options.line, job.options.charge, job.options.unpaired) == (1, 5, -1, 0)
  expect job.atoms == [
    AtomLine { symbol: "O", line: 6, position: point("0", "0", "0") },
    AtomLine { symbol: "H", line: 7, position: point("0", "0", "0.96") },
  ]
}

test "a byte-order mark, indents and Windows line endings make no difference" {
  expect jobs_in("\u{feff} " + hydroxide.replace("\n", "\t\r\n ")) == jobs_in(hydroxide)
}

test "a comment may come before any line" {
  commented = hydroxide.lines().map(row => "! H 0.0 0.0 0.0\n{row}\n").join("")
  expect jobs_in(commented).map(job => lines_of(job)) == [[2, 10, 12, 14]]
}

test "a title is free text" {
  title = each("0 1", "H 0.0 0.0 0.0", "# rhf", "%chk=a")
  expect lines_of(jobs_in(hydroxide.replace("Hydroxide", "{title}\nand more"))[0]) == [1, 6, 7, 8]
}

test "--Link1-- begins another job, after whatever is skipped" {
  parsed = jobs_in("\n%mem=1GB\n\n{hydroxide}1 2 1.0\n\nO 0\n--link1--\n\n%mem=2GB\n{hydroxide}")
  expect parsed.map(job => lines_of(job)) == [[4, 8, 9, 10], [18, 22, 23, 24]]
}

test "a deck that's cut short at any line is refused" {
  rows = "{hydroxide}--Link1--\n{hydroxide}".lines()
  kept = each(1..17)
  answer = deck_outcome(rows[..kept].join("\n") + "\n")
  expect if kept == 8 { answer == "accepted" } else { answer.starts_with("{kept}: the file ends") }
}

test "each part of a job has to be in its place" {
  expect deck_outcome("") == "1: the file has no jobs"
  expect deck_outcome("{each("Water", "--Link1--")}\n{hydroxide}")
    == "1: expected a route, which begins with #"
  expect deck_outcome("{hydroxide}--Link1--\n--Link1--\n{hydroxide}")
    == "10: expected a route, which begins with #"
  expect deck_outcome(hydroxide.replace("Hydroxide", "! Hydroxide")) == "4: expected a title"
  expect deck_outcome(hydroxide.replace("-1 1", "\n-1 1"))
    == "5: expected the charge and the multiplicity, as in '0 1'"
  expect deck_outcome("# pm6\n\nNothing\n\n0 1\n\n") == "6: expected an atom, as 'SYMBOL X Y Z'"
}

test "--Link1-- doesn't stand in for a blank line" {
  (kept, section) = each((1, "the route"), (3, "the title"), (7, "the atoms"))
  expect deck_outcome(hydroxide.lines()[..kept].join("\n") + "\n--Link1--\n{hydroxide}")
    == "{kept + 1}: expected a blank line after {section}"
}

test "an atom is never skipped" {
  lost = "this atom would be lost, since the job ends at blank line"
  expect deck_outcome(hydroxide.replace("\nH 0", "\n\nH 0")) == "8: {lost} 7"
  expect deck_outcome(hydroxide + hydroxide.replace("# pm6", "pm6")) == "14: {lost} 8"
  expect deck_outcome("{hydroxide}\nH 0.0 0.0 5.0\n--Link1--\n{hydroxide}") == "10: {lost} 8"
  expect deck_outcome(hydroxide.replace("pm6", "pm6\nH 0.0 0.0 5.0{each("", " 0.417")}"))
    == "2: an atom can't come before the title"
}

test "a skipped line can't begin with # or %" {
  row = "{each("", " \t")}{each("#", "# rhf", "%", "%mem=1GB", "%chk=w")}"
  message = "this line would be skipped, since no --Link1-- comes after blank line 8"
  expect deck_outcome("{hydroxide}{row}\n--Link1--\n{hydroxide}") == "9: {message}"
  expect deck_outcome("{hydroxide}1 2 1.0\n\n{row}\nH 0.0 0.0 5.0\n") == "11: {message}"
  expect deck_outcome(hydroxide + hydroxide) == "9: {message}"
  expect deck_outcome("{hydroxide}{each("!", "1 2 1.0")} {row}") == "accepted"
}

fn fragments_in(text: Str) -> List<Text> { jobs_in(text).map(job => "{job.options.fragments}") }

test "a comment on any of a job's lines may give its fragments" {
  var rows = "{hydroxide}\n--Link1--\n{hydroxide}\n".lines().map(row => "{row}")
  at = each(0..19)
  comment = "!{each("", " charge=5 so ")}Fragments=2-3"
  rows[at] += if rows[at].is_empty() { "\n{comment}" } else { comment }
  expect fragments_in(rows.join("\n") + "\n") == if at < 9 { ["2-3", "1"] } else { ["1", "2-3"] }
}

test "only a comment's whole word gives the fragments" {
  expect fragments_in(hydroxide.replace(each("pm6", "Hydroxide"), "fragments=2")) == ["1"]
  expect fragments_in("! two fragments, nofragments=2\n{hydroxide}") == ["1"]
}

test "fragments are given once, as a count or a range" {
  expect deck_outcome("{hydroxide}! fragments={each("", "0", "2-1", "two", "2,")}")
    == "9: fragments must be a whole number, 1 or more, or a range such as 1-2"
  expect deck_outcome("! fragments=2\n{hydroxide}! fragments=2") == "10: fragments is given twice"
}

test "the first mistake is reported, whether or not it's in a comment" {
  untitled = hydroxide.replace("Hydroxide", "")
  expect deck_outcome("! fragments=0\n{untitled}").starts_with("1: fragments must be")
  expect deck_outcome("{untitled}! fragments=0") == "3: expected a title"
}

// A job of hydroxide that's saved as w, and then a later step whose first line is 11.
fn two_steps(later: Str) -> Text { "%chk=w\n{hydroxide}--Link1--\n{later}" }

test "a later step has its source's atoms, unit and fragments, but its own settings" {
  first = "%chk=w ! fragments=2\n{hydroxide.replace("pm6", "rhf units=au")}"
  second = "%OldChk = w\n%chk=x\n# uhf geom=check units=ang\n\nRadical\n\n0 2\n\n"
  parsed = jobs_in("{first}--Link1--\n{second}--Link1--\n%chk=x\n# geom=allcheck\n\n")
  expect parsed.map(job => lines_of(job)) == [[2, 6, 7, 8], [13, 17, 7, 8], [21, 17, 7, 8]]
  expect parsed.map(job => (job.options.charge, job.options.unpaired)) == [(-1, 0), (0, 1), (0, 1)]
  expect parsed.map(job => "{job.options.settings}") == ["[method=rhf]", "[method=uhf]", "[]"]
  for job in parsed {
    expect job.atoms == parsed[0].atoms
    expect job.options.unit == :bohr and job.options.fragments.low == 2
  }
}

test "a later step needs a source" {
  step = "# geom={each("check", "allcheck")}\n\nTitle\n\n0 2\n\n"
  expect deck_outcome("%chk=w\n{step}") == "2: no earlier job has %chk=w, so this one has no atoms"
  expect deck_outcome(two_steps("%oldchk=x\n%chk=w\n{step}"))
    .starts_with("13: no earlier job has %chk=x")
  expect deck_outcome(two_steps("%chk=w\n%chk=W\n{step}"))
    .starts_with("13: no earlier job has %chk=W")

  unnamed = each("%mem=1GB", "%chk=", "%chk=./")
  expect deck_outcome(two_steps("%chk=w\n{step}").replace("%chk=w", unnamed))
    == "12: this job needs a %oldchk or a %chk, to say where its atoms come from"
  expect deck_outcome(two_steps("%chk=w\n{step}").replace("%chk=w", "%chk=\u{fffd}"))
    == "12: a source's name has to be in UTF-8"
}

test "a missing source comes before a mistake on a later line, but not on its own" {
  unmatched = "the route's parentheses don't match"
  expect deck_outcome("# pm6\n{each("opt) geom=check", "geom=(check")}\n\n")
    .starts_with("1: this job needs")
  expect deck_outcome("# geom=check units opt=(tight\n\n") == "1: {unmatched}"
  expect deck_outcome("# pm6\nopt=(tight geom=check\n\n") == "2: {unmatched}"
}

test "a miswritten %chk comes before a missing route" {
  expect deck_outcome("%chk w\n{each("", "Title")}").starts_with("1: a %chk or %oldchk needs an =")
}

fn finds_source(saved: Str, key: Str, asked: Str) -> Bool {
  answer = deck_outcome("%chk={saved}\n{hydroxide}--Link1--\n{key}={asked}\n# geom=allcheck\n\n")
  expect answer == "accepted"
    or answer == "12: no earlier job has %chk={asked}, so this one has no atoms"
  answer == "accepted"
}

test "a checkpoint's name gets .chk if it has no point after its folders" {
  key = each("%chk", "%oldchk")
  name = each("w", "./w", "v1.2/w", `v1.2\w`, `a.b/c.d\w`, `a.b\c.d/w`, "v1.2/")
  expect finds_source(name, key, "{name}.chk") and finds_source("{name}.chk", key, name)
}

test "any other two names are two checkpoints" {
  key = each("%chk", "%oldchk")
  (one, other) = each(
    ("w.1", "w.1.chk"),
    ("a/w.1", "a/w.1.chk"),
    ("w.", "w..chk"),
    (".w", ".w.chk"),
    ("w.chk", "w.chk.chk"),
    ("w", "w.CHK"),
    ("a/w", "w.chk"),
    ("a/w", `a\w.chk`),
    ("../w", "w"),
    ("a/./w", "a/w"),
    (`.\w`, "w"),
    (`"w"`, "w"),
  )
  expect not finds_source(one, key, other) and not finds_source(other, key, one)
}

test "a name may have spaces, and a % inside a word" {
  name = each("my water", "scan 1.0 2.0 3.0 again", "%j", "/scratch/%j/w", "50%chk", "a=b")
  expect finds_source(name, each("%chk", "%oldchk"), "./{name}")
}

test "only a %chk or a %oldchk needs an = and a line of its own" {
  expect deck_outcome("{each("%chk", "%OldChk ! =w")}\n{hydroxide}")
    == "1: a %chk or %oldchk needs an =, as in %chk=water"
  expect deck_outcome(
    "{each("%NoSave", "%mem=1GB %nproc=2", "%chkfile w", "%chk2=w", "! %chk")}\n{hydroxide}"
  ) == "accepted"
  expect deck_outcome(hydroxide.replace("pm6", each("pm6\n%mem=1GB", "pm6 ! %chk=w"))) == "accepted"
}

test "an empty name isn't .chk" {
  key = each("%chk", "%oldchk")
  expect not finds_source(each("", "./"), key, ".chk")
  expect deck_outcome("%chk=.chk\n{hydroxide}--Link1--\n{key}=\n# geom=allcheck\n\n")
    == "12: this job needs a %oldchk or a %chk, to say where its atoms come from"
}

test "a later step lists no atoms" {
  check = "%chk=w\n# geom=check\n\nTitle\n\n0 2\n"
  expect deck_outcome(two_steps("{check}H 0 0 0\n\n"))
    == "17: expected a blank line, since a job with Geom=Check lists no atoms"
  expect deck_outcome(two_steps("{check}\nH 0.0 0.0 0.0\n\n"))
    .starts_with("18: this atom would be lost")
  expect deck_outcome(two_steps("%chk=w\n{hydroxide.replace("pm6", "geom=allcheck")}"))
    .starts_with("17: this atom would be lost")
}

test "a later step ends with a blank line too" {
  expect deck_outcome(two_steps("%chk=w\n# geom=allcheck\n"))
    == "12: the file ends without a blank line after the route"
  expect deck_outcome(two_steps("%chk=w\n# geom=check\n\nTitle\n\n0 2\n"))
    == "16: the file ends without a blank line after the charge and the multiplicity"
}
