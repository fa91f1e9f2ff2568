// How %chk and %oldchk are read, and which earlier job they make a later step's source.
import server/scenarios { CommandResult, run_command, write_file }
import ./decks
import ./main { check_deck, unreadable, with_tool }
import ./samples {
  deck_job, deck_outcome, gaussian_table, hydroxide, later_job, linked, two_steps, water_job,
}
import ./tables

test "a later step needs a source" {
  step = "# geom={each("check", "allcheck")}\n\nTitle\n\n0 2\n\n"
  expect deck_outcome("%chk=w\n{step}") == "2: no earlier job has %chk=w, so this one has no atoms"
  expect deck_outcome(two_steps("%oldchk=x\n%chk=w\n{step}"))
    .starts_with("13: no earlier job has %chk=x")
  expect deck_outcome(two_steps("%chk=w\n%chk=W\n{step}"))
    .starts_with("13: no earlier job has %chk=W")

  unnamed = each("%mem=1GB", "%chk=", "%chk=./")
  expect deck_outcome(two_steps("%chk=w\n{step}").replace("%chk=w", unnamed))
    == "12: this job needs a %oldchk or a %chk, to say where its atoms come from"
  expect deck_outcome(two_steps("%chk=w\n{step}").replace("%chk=w", "%chk=\u{fffd}"))
    == "12: a source's name has to be in UTF-8"
}

const hydroxyl = "O 0.0 0.0 0.0\nH 0.0 0.0 0.97"

test "a later step's source is the latest, however its checkpoint is spelled" with scenarios {
  with_tool(gaussian_table, () => {
    deck = linked([
      "%chk=v1.2/w.chk\n" + water_job(),
      "%chk=v1.2/w\n" + deck_job("pm6", "0 2", hydroxyl),
      "%oldchk=v1.2/w.chk\n" + later_job("0 1"),
    ])
    run = check_deck(deck)
    expect run.exit_code == 1
    expect run.stdout.lines() == [
      "a.gjf:2: ok",
      "a.gjf:13: ok",
      "a.gjf:27: error: impossible electron count: OH with charge 0 has 9 electrons, "
        + "so the multiplicity must be even, not 1",
    ]
  })
}

test "of two %chk or two %oldchk lines, the later one counts" with scenarios {
  first = "%chk=a\n%chk=b\n" + deck_job("PM6", "0 1", "He 0 0 0\nHe 0 0 3") + "! fragments=2\n"
  step = "--Link1-- ! fragments=3\n%oldchk=a\n%oldchk=b\n# PM6 Geom=AllCheck\n\n"
  with_tool("element He 2 0.28 0", () => {
    run = check_deck(first + step)
    expect run.exit_code == 1
    expect run.stdout.lines() == [
      "a.gjf:3: ok",
      "a.gjf:7: error: too few fragments: the job has 2 fragments where fragments=3 is expected",
    ]
  })
}

fn finds_source(saved: Str, key: Str, asked: Str) -> Bool {
  answer = deck_outcome("%chk={saved}\n{hydroxide}--Link1--\n{key}={asked}\n# geom=allcheck\n\n")
  expect answer == "accepted"
    or answer == "12: no earlier job has %chk={asked}, so this one has no atoms"
  answer == "accepted"
}

test "a checkpoint's name gets .chk if it has no point after its folders" {
  key = each("%chk", "%oldchk")
  name = each("w", "./w", "v1.2/w", `v1.2\w`, `a.b/c.d\w`, `a.b\c.d/w`, "v1.2/")
  expect finds_source(name, key, "{name}.chk") and finds_source("{name}.chk", key, name)
}

test "any other two names are two checkpoints" {
  key = each("%chk", "%oldchk")
  (one, other) = each(
    ("w.1", "w.1.chk"),
    ("a/w.1", "a/w.1.chk"),
    ("w.", "w..chk"),
    (".w", ".w.chk"),
    ("w.chk", "w.chk.chk"),
    ("w", "w.CHK"),
    ("a/w", "w.chk"),
    ("a/w", `a\w.chk`),
    ("../w", "w"),
    ("a/./w", "a/w"),
    (`.\w`, "w"),
    (`"w"`, "w"),
  )
  expect not finds_source(one, key, other) and not finds_source(other, key, one)
}

test "a name may have spaces, and a % inside a word" {
  name = each("my water", "scan 1.0 2.0 3.0 again", "%j", "/scratch/%j/w", "50%chk", "a=b")
  expect finds_source(name, each("%chk", "%oldchk"), "./{name}")
}

test "an empty name isn't .chk" {
  key = each("%chk", "%oldchk")
  expect not finds_source(each("", "./"), key, ".chk")
  expect deck_outcome("%chk=.chk\n{hydroxide}--Link1--\n{key}=\n# geom=allcheck\n\n")
    == "12: this job needs a %oldchk or a %chk, to say where its atoms come from"
}

test "w is w.chk, but w.1 isn't w.1.chk" with scenarios {
  with_tool(gaussian_table, () => {
    step = "# pm6 Geom=AllCheck\n\n"
    write_file("a.gjf", linked(["%chk=w.chk\n{water_job()}", "%chk=w\n{step}"]))
    write_file("b.gjf", linked(["%chk=w.1.chk\n{water_job()}", "%chk=w.1\n{step}"]))
    expect run_command("--table table a.gjf b.gjf") == CommandResult {
      exit_code: 2,
      stdout: "a.gjf:2: ok\na.gjf:13: ok\n",
      stderr: "molcheck: b.gjf:13: no earlier job has %chk=w.1, so this one has no atoms\n",
    }
  })
}

// Saves water as w, then runs OH with these lines at its start, from line 12, and then checks w.
fn overwritten(head: Str) -> Text {
  linked([
    "%chk=w\n{water_job()}",
    "{head}\n\nTitle\n\n0 2\n{hydroxyl}\n\n",
    "%chk=w\n{later_job("0 1")}",
  ])
}

test "./w is the checkpoint w" with scenarios {
  with_tool(gaussian_table, () => {
    expect check_deck(overwritten("%chk=./w\n# B3LYP/6-31G*")) == CommandResult {
      exit_code: 1,
      stdout: "a.gjf:2: ok\na.gjf:13: ok\n"
        + "a.gjf:27: error: impossible electron count: OH with charge 0 has 9 electrons, "
        + "so the multiplicity must be even, not 1\n",
    }

    step = "%oldchk=././w.chk\n" + later_job("1 2")
    expect check_deck("%chk=w\n{water_job()}--Link1--\n{step}")
      == CommandResult { stdout: "a.gjf:2: ok\na.gjf:13: ok\n" }
  })
}

test "a %chk that wouldn't be read is a mistake" with scenarios {
  route = "# B3LYP/6-31G*"
  (head, message) = each(
    ("%chk w\n{route}", "12: a %chk or %oldchk needs an =, as in %chk=water"),
    ("%mem=1GB %chk=w\n{route}", "12: a %chk or %oldchk needs a line of its own"),
    ("%Chk=w %mem=1GB\n{route}", "12: a %chk or %oldchk needs a line of its own"),
    ("{route}\n%chk=w", "13: a %chk or %oldchk has to come before the route"),
  )
  with_tool(gaussian_table, () => {
    expect check_deck(overwritten(head)) == unreadable("a.gjf:{message}")
  })
}

test "only a %chk or a %oldchk needs an = and a line of its own" {
  expect deck_outcome("{each("%chk", "%OldChk ! =w")}\n{hydroxide}")
    == "1: a %chk or %oldchk needs an =, as in %chk=water"
  expect deck_outcome(
    "{each("%NoSave", "%mem=1GB %nproc=2", "%chkfile w", "%chk2=w", "! %chk")}\n{hydroxide}"
  ) == "accepted"
  expect deck_outcome(hydroxide.replace("pm6", each("pm6\n%mem=1GB", "pm6 ! %chk=w"))) == "accepted"
}

test "a %chk or %oldchk is either obeyed or refused on its line, however it's written" {
  known = tables.parse(gaussian_table)
  for key in ["%chk", "%OldChk"] {
    for sign in ["=", " = ", " ", "\t", ":", ",", " x="] {
      for place in [
        "_\n# pm6",
        " _ ! %mem=1GB\n# pm6",
        "%mem=1GB _\n# pm6",
        "%mem=1GB,_\n# pm6",
        "_\t%NoSave\n# pm6",
        "_ _\n# pm6",
        "# pm6\n_",
        "# pm6 _",
        "# pm6,_",
        "# opt=(tight\n_) pm6",
        "#_ pm6",
      ] {
        obeyed_or_refused(key, place.replace("_", "{key}{sign}b"), known)
      }
    }
  }
}

// `head` names b in a third job, after a has got hydrogen and b oxygen. That job takes b's atoms by
// %oldchk, or gives b a carbon by %chk.
fn obeyed_or_refused(key: Str, head: Str, known: tables.Table) {
  before = "%chk=a\n# pm6\n{with_atom("H")}%chk=b\n# pm6\n{with_atom("O")}%chk=a\n"
  (after, wanted) = if key == "%chk" {
    ("\n{with_atom("C")}%chk=b\n# geom=allcheck\n\n", "C")
  } else {
    (" geom=allcheck\n\n", "O")
  }

  parsed = decks.parse(before + head + after, known) catch e {
    expect (head, e.line) == (head, before.count("\n") + head.cut_text(key).0.count("\n") + 1)
    return
  }

  expect (head, parsed[parsed.size - 1].atoms[0].symbol) == (head, wanted)
}

fn with_atom(symbol: Str) -> Text { "\nTitle\n\n0 1\n{symbol} 0 0 0\n\n--Link1--\n" }
