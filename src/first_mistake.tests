// Plants several mistakes in a deck at once, and expects to hear just what the first gives alone.
import random
import ./decks
import ./samples
import ./tables { Table }

// A line of the deck, and some ways to get it wrong.
data Slot { good: Text, bad: List<Text> = [] }

const bad_comment = "! fragments=0"
const left_open = "Opt=(Tight"
const never_opened = "Opt)"
const no_source = "%chk=x"

// Any of the route's four lines may ask for the source, after whatever else it has.
fn later_step(geom_at: Int) -> List<Slot> {
  in_head: List<Text> = ["%chk w", "%mem=1GB %oldchk=w", bad_comment]
  in_route: List<Text> = ["Units", left_open, never_opened, "H 0.0 0.0 0.96", "%chk=w"]
  in_skipped: List<Text> = ["H 0.0 0.0 0.96", "# pm6", "%mem=1GB", bad_comment]
  var slots: List<Slot> = [
    Slot { good: "%mem=1GB", bad: in_head },
    Slot { good: "%nproc=2", bad: in_head },
    Slot { good: "%chk=w", bad: [no_source] },
    Slot { good: "# pm6" },
    Slot { good: "Opt", bad: in_route + [bad_comment] },
    Slot { good: "Freq", bad: in_route },
    Slot { good: "NMR", bad: in_route },
    Slot { good: "" },
    Slot { good: "Title", bad: ["Title {bad_comment}"] },
    Slot { good: "" },
    Slot { good: "0 2", bad: ["0 0", "0"] },
    Slot { good: "", bad: ["H 0 0 0"] },
    Slot { good: "1 2 1.0", bad: in_skipped },
    Slot { good: "2", bad: in_skipped },
    Slot { good: "--Link1--" },
    Slot { good: "%chk=w", bad: in_head },
    Slot { good: "# pm6 Geom=AllCheck", bad: ["pm6", "# Units"] },
    Slot { good: "" },
  ]
  edit asking = slots[3 + geom_at]
  asking.good += " Geom=Check"
  for edit row in asking.bad {
    row = if row == bad_comment { "Geom=Check {row}" } else { "{row} Geom=Check" }
  }

  slots
}

// The rows begin on line 10.
fn answer(rows: [Text], known: Table) -> (Int, Text) {
  source = "%chk=w\n# pm6\n\nHydrogen\n\n0 2\nH 0 0 0\n\n--Link1--\n"
  _ = decks.parse(source + rows.join("\n") + "\n", known) catch e { return (e.line, e.message) }
  (0, "accepted")
}

test "of any mistakes in a deck, the first is reported" {
  known = samples.example_table()
  slots = later_step(each(0..4))
  good = slots.map(slot => slot.good)
  expect answer(good, known) == (0, "accepted")

  var rng = random.new(1)
  for _ in 0..1000 {
    var rows = copy good, first: (Int, Text)? = none
    for at, slot in slots {
      if slot.bad.is_empty() or rng.below(3) > 0 { continue }
      rows[at] = slot.bad[rng.below(slot.bad.size)]
      if first is not none { continue }

      // A missing source belongs to the route's first line, which is the next.
      first = answer(rows, known)
      expect first?.0 == if rows[at] == no_source { 11 + at } else { 10 + at }
    }

    // An open parenthesis can undo another mistake, by matching a later one or by hiding Geom.
    text = rows.join("\n")
    hidden = text.cut_text(left_open).1 else ""
    if hidden.contains(never_opened) { continue }
    if hidden.contains("Geom=Check") and text.contains(no_source) { continue }
    expect (answer(rows, known), text) == (first else (0, "accepted"), text)
  }
}
