// Draws the lines that can follow a job's last blank line. The claims ask the reader's own code
// what an atom is, so these tests are what says that it's right.
import random
import ./decks
import ./samples
import ./tables { Table }

type Writer { rng: random.Rng }

fn Writer.pick(edit self, choices: [Str]) -> Text { choices[@rng.below(choices.size)] }

fn Writer.minus(edit self) -> Text { @pick(["-", "\u{2212}", "\u{2013}"]) }

fn Writer.number(edit self) -> Text {
  sign = @pick(["", "", "+", @minus()])
  "{sign}{@pick(["0.0", "12.345", "1.", ".96"])}{@pick(["", "", "e9", "D{@minus()}01"])}"
}

fn Writer.line(edit self, words: [Text]) -> Text {
  var row = @pick(["", "", " ", "\u{a0}", ","])
  for word in words {
    row += "{word}{@pick([" ", " ", "\t", ",", " , ", "\u{a0}"])}"
  }

  row + @pick(["", "! a comment (1"])
}

fn Writer.atom(edit self) -> Text {
  name = @pick(["H", "cl12", "8", "O4-Bq", "C-CT-0.25", "Xx", "Å"])
  details = @pick(["", "", "(Iso=2)", "(Iso=2,Spin=1)", "( a, b=(1 2) 0.5 )-Bq", "(Iso=2", ")"])
  freeze_code = @pick(["", "", "0", "{@minus()}1"])
  rest = @pick(["", "", "H", "L H 4", @number(), "(fixed)", "(", "# note"])
  @line([name + details, freeze_code, @number(), @number(), @number(), rest])
}

// What Gaussian does read after the atoms.
fn Writer.other_input(edit self) -> Text {
  @line(match @rng.below(7) {
    0 => ["1", "2", "1.0", "3", "1.5", "4", "1.0"]                         // connectivity
    1 => ["SP", "2", "1.00", "0.000000000000"]                             // a basis set's shell
    2 => [@number(), @number(), @number()]                                 // its exponents
    3 => [@pick(["0", "2"]), @number(), @number()]                         // a core potential
    4 => [@number(), @number(), @number(), @number(), @pick(["", "0.0"])]  // a point charge
    5 => ["B", "1", "2", "S", "10", @number()]                             // a scan
    else => ["6-31G(d,p)"]
  })
}

// Puts the row on line 9, and returns the deck's mistake.
fn answer_with(row: Str, known: Table) -> Text {
  _ = decks.parse(
    "# pm6\n\nHydroxide\n\n-1 1\nO 0.0 0.0 0.0\nH 0.0 0.0 0.96\n\n{row}\n\n",
    known,
  ) catch e {
    return "{e.line}: {e.message}"
  }

  "accepted"
}

test "a skipped line is refused if it was written as an atom, and not if it's other input" {
  known = samples.example_table()
  lost = "9: this atom would be lost, since the job ends at blank line 8"
  var writer = Writer { rng: random.new(1) }
  for _ in 0..2000 {
    (atom, other) = (writer.atom(), writer.other_input())
    expect (atom, answer_with(atom, known)) == (atom, lost)
    expect (other, answer_with(other, known)) == (other, "accepted")
  }
}
