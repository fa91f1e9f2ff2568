// Of several mistakes in a deck, the first is the one reported.
import random
import server/scenarios
import ./main { check_deck, unreadable, with_tool }
import ./samples { deck_outcome, gaussian_table, hydroxide, later_job, pick, water_job }

test "a route's first mistake is the one reported" with scenarios {
  (route, message) = each(
    ("B3LYP/6-31G* Units\nOpt=(Tight", "Units needs an option, as in Units=AU"),
    ("B3LYP/6-31G* Opt=(Tight\nH 0.0 0.0 0.96", "the route's parentheses don't match"),
    (
      "B3LYP/6-31G* Geom=Check\nUnits",
      "this job needs a %oldchk or a %chk, to say where its atoms come from",
    ),
  )
  with_tool(gaussian_table, () => {
    expect check_deck(water_job(route)) == unreadable("a.gjf:1: {message}")
  })
}

test "a missing source comes before a mistake on a later line, but not on its own" {
  unmatched = "the route's parentheses don't match"
  expect deck_outcome("# pm6\n{each("opt) geom=check", "geom=(check")}\n\n")
    .starts_with("1: this job needs")
  expect deck_outcome("# geom=check units opt=(tight\n\n") == "1: {unmatched}"
  expect deck_outcome("# pm6\nopt=(tight geom=check\n\n") == "2: {unmatched}"
}

test "a miswritten %chk comes before a missing route" {
  expect deck_outcome("%chk w\n{each("", "Title")}").starts_with("1: a %chk or %oldchk needs an =")
}

test "the first mistake is reported, whether or not it's in a comment" {
  untitled = hydroxide.replace("Hydroxide", "")
  expect deck_outcome("! fragments=0\n{untitled}").starts_with("1: fragments must be")
  expect deck_outcome("{untitled}! fragments=0") == "3: expected a title"
}

test "a mistake on the route's first line comes before one below it" with scenarios {
  with_tool(gaussian_table, () => {
    expect check_deck(later_job("0 2", "PM6 Geom=Check\n%chk=w"))
      == unreadable("a.gjf:1: this job needs a %oldchk or a %chk, to say where its atoms come from")
    expect check_deck("# PM6 ! fragments=0\n\n\n0 2\nH 0 0 0\n\n")
      == unreadable("a.gjf:1: fragments must be a whole number, 1 or more, or a range such as 1-2")
  })
}

test "on one line, a comment's mistake comes last, and a source before the file's end" {
  (row, start) = each(
    ("%chk w", "a %chk or %oldchk needs an ="),
    ("# units geom=check", "Units needs an option"),
    ("# geom=allcheck", "this job needs"),
    ("# pm6", "the file ends without"),
  )
  expect deck_outcome("{row} ! fragments=0\n").starts_with("1: {start}")
}

// A line of the deck, and some ways to get it wrong.
data Slot { good: Text, bad: List<Text> = [] }

const bad_comment = "! fragments=0"
const left_open = "Opt=(Tight"
const never_opened = "Opt)"
const no_source = "%chk=x"

// Any of the route's four lines may ask for the source, after whatever else it has.
fn later_step(geom_at: Int) -> List<Slot> {
  in_head: List<Text> = ["%chk w", "%mem=1GB %oldchk=w", bad_comment]
  in_route: List<Text> = ["Units", left_open, never_opened, "H 0.0 0.0 0.96", "%chk=w"]
  in_skipped: List<Text> = ["H 0.0 0.0 0.96", "# pm6", "%mem=1GB", bad_comment]
  var slots: List<Slot> = [
    Slot { good: "%mem=1GB", bad: in_head },
    Slot { good: "%nproc=2", bad: in_head },
    Slot { good: "%chk=w", bad: [no_source] },
    Slot { good: "# pm6" },
    Slot { good: "Opt", bad: in_route + [bad_comment] },
    Slot { good: "Freq", bad: in_route },
    Slot { good: "NMR", bad: in_route },
    Slot { good: "" },
    Slot { good: "Title", bad: ["Title {bad_comment}"] },
    Slot { good: "" },
    Slot { good: "0 2", bad: ["0 0", "0"] },
    Slot { good: "", bad: ["H 0 0 0"] },
    Slot { good: "1 2 1.0", bad: in_skipped },
    Slot { good: "2", bad: in_skipped },
    Slot { good: "--Link1--" },
    Slot { good: "%chk=w", bad: in_head },
    Slot { good: "# pm6 Geom=AllCheck", bad: ["pm6", "# Units"] },
    Slot { good: "" },
  ]
  edit asking = slots[3 + geom_at]
  asking.good += " Geom=Check"
  for edit row in asking.bad {
    row = if row == bad_comment { "Geom=Check {row}" } else { "{row} Geom=Check" }
  }

  slots
}

// The slots begin on line 10.
const source = "%chk=w\n# pm6\n\nHydrogen\n\n0 2\nH 0 0 0\n\n--Link1--\n"

fn deck_with(rows: [Text]) -> Text { source + rows.join("\n") + "\n" }

// Plants several mistakes at once, and expects to hear just what the first gives alone.
test "of any mistakes in a deck, the first is reported" {
  slots = later_step(each(0..4))
  good = slots.map(slot => slot.good)
  expect deck_outcome(deck_with(good)) == "accepted"

  var rng = random.new(1)
  for _ in 0..1000 {
    var rows = copy good, first: Text? = none
    for at, slot in slots {
      if slot.bad.is_empty() or rng.below(3) > 0 { continue }
      rows[at] = pick(edit rng, slot.bad)
      if first is not none { continue }

      // A missing source belongs to the route's first line, which is the next.
      line = if rows[at] == no_source { 11 + at } else { 10 + at }
      alone = deck_outcome(deck_with(rows))
      expect alone.cut(':').0 == "{line}"
      first = alone
    }

    // An open parenthesis can undo another mistake, by matching a later one or by hiding Geom.
    text = deck_with(rows)
    hidden = text.cut_text(left_open).1 else ""
    if hidden.contains(never_opened) { continue }
    if hidden.contains("Geom=Check") and text.contains(no_source) { continue }
    expect (deck_outcome(text), text) == (first else "accepted", text)
  }
}
