// No atom and no step is lost among the lines that follow a job's last blank line.
import random
import server/scenarios { CommandResult, run_command, write_file }
import ./deck_lines { reads_as_atom }
import ./main { check_deck, unreadable, with_tool }
import ./samples { deck_outcome, gaussian_table, hydroxide, later_job, pick, water, water_job }

test "a line reads as an atom if each coordinate has a point" {
  expect reads_as_atom(
    each(
      "H 0.0 0. .96",
      "h3,-1,0.0,0.0,9.6D-1 ! frozen",
      "1 0 0.0 0.0 0.96",
      "Xx 0.0 0.0 1.0e9",
      "O4-Bq 0 0.0 0.0 2.9",
      "C(Fragment=1) 0.0 0.0 0.0",
    )
  )
  expect not reads_as_atom(
    each(
      " 1 2 1.0 3 1.0",
      "S 1 1.00 0.0",
      "B 1 2 F",
      "2.0 0.0 0.0 -0.8",
      "read a.wfn b.wfn c.wfn",
      "! H 0.0 0.0 0.0",
      "H(1 0.0 0.0 0.96 2)",
      "%chk=scan 1.0 2.0 3.0 again",
    )
  )
}

test "an atom is never skipped" {
  lost = "this atom would be lost, since the job ends at blank line"
  expect deck_outcome(hydroxide.replace("\nH 0", "\n\nH 0")) == "8: {lost} 7"
  expect deck_outcome(hydroxide + hydroxide.replace("# pm6", "pm6")) == "14: {lost} 8"
  expect deck_outcome("{hydroxide}\nH 0.0 0.0 5.0\n--Link1--\n{hydroxide}") == "10: {lost} 8"
  expect deck_outcome(hydroxide.replace("pm6", "pm6\nH 0.0 0.0 5.0{each("", " 0.417")}"))
    == "2: an atom can't come before the title"
}

test "a stray blank line in a deck doesn't lose an atom" with scenarios {
  with_tool(gaussian_table, () => {
    write_file("gap.gjf", "{hydroxide}H3 0 0.0 0.0 0.964\n\n")
    write_file("good.gjf", water_job())
    run = run_command("--table table gap.gjf good.gjf")
    expect run.exit_code == 2
    expect run.stdout.lines() == ["good.gjf:1: ok"]
    expect run.stderr.lines()
      == ["molcheck: gap.gjf:9: this atom would be lost, since the job ends at blank line 8"]
  })
}

test "an atom after a stray blank line is noticed, whatever it was pasted from" with scenarios {
  atom = each(
    "O(PDBName=O,ResName=HOH,ResNum=2) 0.0 0.0 0.1173",
    "H(Iso=2,Spin=1) -1 0.0 0.0 0.96",
    "H 0.0 0.0 0.96 0.417",
    "H 0 0.0 0.0 0.96 H",
    "H 0.0 \u{2013}0.5 \u{2212}0.96",
    "H\u{a0}0.0 0.0 0.96",
  )
  with_tool(gaussian_table, () => {
    expect check_deck("{water_job()}{atom}\n\n")
      == unreadable("a.gjf:10: this atom would be lost, since the job ends at blank line 9")
  })
}

test "a skipped line can't begin with # or %" {
  row = "{each("", " \t")}{each("#", "# rhf", "%", "%mem=1GB", "%chk=w")}"
  message = "this line would be skipped, since no --Link1-- comes after blank line 8"
  expect deck_outcome("{hydroxide}{row}\n--Link1--\n{hydroxide}") == "9: {message}"
  expect deck_outcome("{hydroxide}1 2 1.0\n\n{row}\nH 0.0 0.0 5.0\n") == "11: {message}"
  expect deck_outcome(hydroxide + hydroxide) == "9: {message}"
  expect deck_outcome("{hydroxide}{each("!", "1 2 1.0")} {row}") == "accepted"
}

test "a later step isn't skipped when its --Link1-- is mistyped or missing" with scenarios {
  first = "%chk=w\n{water_job()}"
  step = "%chk=w\n" + later_job("1 1")
  lost = "this line would be skipped, since no --Link1-- comes after blank line 10"
  with_tool(gaussian_table, () => {
    for link in ["-Link1-", "--Link2--", "--Link1-- step 2"] {
      expect check_deck("{first}{link}\n{step}") == unreadable("a.gjf:12: {lost}")
    }

    expect check_deck(first + step) == unreadable("a.gjf:11: {lost}")
    expect check_deck("{first}--Link1\n  # B3LYP/6-31G* Geom=AllCheck\n\n")
      == unreadable("a.gjf:12: {lost}")
  })
}

test "connectivity, basis sets, point charges, titles and comments still pass" with scenarios {
  with_tool(gaussian_table, () => {
    expect check_deck(
      "%chk=C:\\My Jobs\\w.chk ! was %chk w\n%mem=1GB\n# B3LYP/6-31G*\n\n"
        + "# 2, with %chk w\n% yield\n\n0 1\n{water}\n\n1 2 1.0 3 1.0\n2\n3\n\n"
        + "B 1 2 S 10 0.05\n\nO 0\nSP 2 1.00 0.000000000000\n15.539616 -0.110777 0.070874\n"
        + "3.599934 -0.148026 0.339753\n****\n\n0.0 0.0 3.0 0.417\n! # MP2/6-31G*\n\n"
        + "--Link1--\n%chk=C:\\My Jobs\\w\n{later_job("1 2")}"
    ) == CommandResult { stdout: "a.gjf:3: ok\na.gjf:30: ok\n" }
  })
}

// Draws lines to be skipped. The claims ask the reader's own code what an atom is, so this is what
// says that it's right.
type Writer { rng: random.Rng }

fn Writer.minus(edit self) -> Text { pick(edit @rng, ["-", "\u{2212}", "\u{2013}"]) }

fn Writer.number(edit self) -> Text {
  sign = pick(edit @rng, ["", "", "+", @minus()])
  "{sign}{pick(edit @rng, ["0.0", "12.345", "1.", ".96"])}{pick(edit @rng, ["", "", "e9", "D{@minus()}01"])}"
}

fn Writer.line(edit self, words: [Text]) -> Text {
  var row = pick(edit @rng, ["", "", " ", "\u{a0}", ","])
  for word in words {
    row += "{word}{pick(edit @rng, [" ", " ", "\t", ",", " , ", "\u{a0}"])}"
  }

  row + pick(edit @rng, ["", "! a comment (1"])
}

fn Writer.atom(edit self) -> Text {
  name = pick(edit @rng, ["H", "cl12", "8", "O4-Bq", "C-CT-0.25", "Xx", "Å"])
  details =
    pick(edit @rng, ["", "", "(Iso=2)", "(Iso=2,Spin=1)", "( a, b=(1 2) 0.5 )-Bq", "(Iso=2", ")"])
  freeze_code = pick(edit @rng, ["", "", "0", "{@minus()}1"])
  rest = pick(edit @rng, ["", "", "H", "L H 4", @number(), "(fixed)", "(", "# note"])
  @line([name + details, freeze_code, @number(), @number(), @number(), rest])
}

// What Gaussian does read after the atoms.
fn Writer.other_input(edit self) -> Text {
  @line(match @rng.below(7) {
    0 => ["1", "2", "1.0", "3", "1.5", "4", "1.0"]            // connectivity
    1 => ["SP", "2", "1.00", "0.000000000000"]                // a basis set's shell
    2 => [@number(), @number(), @number()]                    // its exponents
    3 => [pick(edit @rng, ["0", "2"]), @number(), @number()]  // a core potential
    // a point charge
    4 => [@number(), @number(), @number(), @number(), pick(edit @rng, ["", "0.0"])]
    5 => ["B", "1", "2", "S", "10", @number()]  // a scan
    else => ["6-31G(d,p)"]
  })
}

test "a skipped line is refused if it was written as an atom, and not if it's other input" {
  lost = "9: this atom would be lost, since the job ends at blank line 8"
  var writer = Writer { rng: random.new(1) }
  for _ in 0..2000 {
    (atom, other) = (writer.atom(), writer.other_input())
    expect (atom, deck_outcome("{hydroxide}{atom}\n\n")) == (atom, lost)
    expect (other, deck_outcome("{hydroxide}{other}\n\n")) == (other, "accepted")
  }
}
