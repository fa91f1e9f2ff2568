// Draws the lines that can follow a job's last blank line. The claims ask the reader's own code
// what an atom is, so these tests are what says that it's right.
import random
import ./samples { deck_outcome, hydroxide, pick }

type Writer { rng: random.Rng }

fn Writer.minus(edit self) -> Text { pick(edit @rng, ["-", "\u{2212}", "\u{2013}"]) }

fn Writer.number(edit self) -> Text {
  sign = pick(edit @rng, ["", "", "+", @minus()])
  "{sign}{pick(edit @rng, ["0.0", "12.345", "1.", ".96"])}{pick(edit @rng, ["", "", "e9", "D{@minus()}01"])}"
}

fn Writer.line(edit self, words: [Text]) -> Text {
  var row = pick(edit @rng, ["", "", " ", "\u{a0}", ","])
  for word in words {
    row += "{word}{pick(edit @rng, [" ", " ", "\t", ",", " , ", "\u{a0}"])}"
  }

  row + pick(edit @rng, ["", "! a comment (1"])
}

fn Writer.atom(edit self) -> Text {
  name = pick(edit @rng, ["H", "cl12", "8", "O4-Bq", "C-CT-0.25", "Xx", "Å"])
  details =
    pick(edit @rng, ["", "", "(Iso=2)", "(Iso=2,Spin=1)", "( a, b=(1 2) 0.5 )-Bq", "(Iso=2", ")"])
  freeze_code = pick(edit @rng, ["", "", "0", "{@minus()}1"])
  rest = pick(edit @rng, ["", "", "H", "L H 4", @number(), "(fixed)", "(", "# note"])
  @line([name + details, freeze_code, @number(), @number(), @number(), rest])
}

// What Gaussian does read after the atoms.
fn Writer.other_input(edit self) -> Text {
  @line(match @rng.below(7) {
    0 => ["1", "2", "1.0", "3", "1.5", "4", "1.0"]            // connectivity
    1 => ["SP", "2", "1.00", "0.000000000000"]                // a basis set's shell
    2 => [@number(), @number(), @number()]                    // its exponents
    3 => [pick(edit @rng, ["0", "2"]), @number(), @number()]  // a core potential
    // a point charge
    4 => [@number(), @number(), @number(), @number(), pick(edit @rng, ["", "0.0"])]
    5 => ["B", "1", "2", "S", "10", @number()]  // a scan
    else => ["6-31G(d,p)"]
  })
}

test "a skipped line is refused if it was written as an atom, and not if it's other input" {
  lost = "9: this atom would be lost, since the job ends at blank line 8"
  var writer = Writer { rng: random.new(1) }
  for _ in 0..2000 {
    (atom, other) = (writer.atom(), writer.other_input())
    expect (atom, deck_outcome("{hydroxide}{atom}\n\n")) == (atom, lost)
    expect (other, deck_outcome("{hydroxide}{other}\n\n")) == (other, "accepted")
  }
}
