// Plants several mistakes in a deck at once, and expects to hear just what the first gives alone.
import random
import ./samples { deck_outcome, pick }

// A line of the deck, and some ways to get it wrong.
data Slot { good: Text, bad: List<Text> = [] }

const bad_comment = "! fragments=0"
const left_open = "Opt=(Tight"
const never_opened = "Opt)"
const no_source = "%chk=x"

// Any of the route's four lines may ask for the source, after whatever else it has.
fn later_step(geom_at: Int) -> List<Slot> {
  in_head: List<Text> = ["%chk w", "%mem=1GB %oldchk=w", bad_comment]
  in_route: List<Text> = ["Units", left_open, never_opened, "H 0.0 0.0 0.96", "%chk=w"]
  in_skipped: List<Text> = ["H 0.0 0.0 0.96", "# pm6", "%mem=1GB", bad_comment]
  var slots: List<Slot> = [
    Slot { good: "%mem=1GB", bad: in_head },
    Slot { good: "%nproc=2", bad: in_head },
    Slot { good: "%chk=w", bad: [no_source] },
    Slot { good: "# pm6" },
    Slot { good: "Opt", bad: in_route + [bad_comment] },
    Slot { good: "Freq", bad: in_route },
    Slot { good: "NMR", bad: in_route },
    Slot { good: "" },
    Slot { good: "Title", bad: ["Title {bad_comment}"] },
    Slot { good: "" },
    Slot { good: "0 2", bad: ["0 0", "0"] },
    Slot { good: "", bad: ["H 0 0 0"] },
    Slot { good: "1 2 1.0", bad: in_skipped },
    Slot { good: "2", bad: in_skipped },
    Slot { good: "--Link1--" },
    Slot { good: "%chk=w", bad: in_head },
    Slot { good: "# pm6 Geom=AllCheck", bad: ["pm6", "# Units"] },
    Slot { good: "" },
  ]
  edit asking = slots[3 + geom_at]
  asking.good += " Geom=Check"
  for edit row in asking.bad {
    row = if row == bad_comment { "Geom=Check {row}" } else { "{row} Geom=Check" }
  }

  slots
}

// The slots begin on line 10.
const source = "%chk=w\n# pm6\n\nHydrogen\n\n0 2\nH 0 0 0\n\n--Link1--\n"

fn deck_with(rows: [Text]) -> Text { source + rows.join("\n") + "\n" }

test "of any mistakes in a deck, the first is reported" {
  slots = later_step(each(0..4))
  good = slots.map(slot => slot.good)
  expect deck_outcome(deck_with(good)) == "accepted"

  var rng = random.new(1)
  for _ in 0..1000 {
    var rows = copy good, first: Text? = none
    for at, slot in slots {
      if slot.bad.is_empty() or rng.below(3) > 0 { continue }
      rows[at] = pick(edit rng, slot.bad)
      if first is not none { continue }

      // A missing source belongs to the route's first line, which is the next.
      line = if rows[at] == no_source { 11 + at } else { 10 + at }
      alone = deck_outcome(deck_with(rows))
      expect alone.cut(':').0 == "{line}"
      first = alone
    }

    // An open parenthesis can undo another mistake, by matching a later one or by hiding Geom.
    text = deck_with(rows)
    hidden = text.cut_text(left_open).1 else ""
    if hidden.contains(never_opened) { continue }
    if hidden.contains("Geom=Check") and text.contains(no_source) { continue }
    expect (deck_outcome(text), text) == (first else "accepted", text)
  }
}
