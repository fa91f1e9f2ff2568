// What the tests of several modules share.
import random { Rng }
import ./checks
import ./decks
import ./lines { Mistake }
import ./points { Point }
import ./tables { Table }
import ./xyz

const table_bytes: [u8] = embed "../examples/table.txt"

pub const table_text: Text = table_bytes.utf8() else panic("the example table is text")

pub const example_table: Table = tables.parse(table_text) catch _ {
  panic("the example table is valid")
}

pub const gaussian_table = """
  element H 1 0.31 1
  element C 6 0.76 4
  element O 8 0.66 3
  setting method rhf closed-shell
  setting method b3lyp
  setting method ccsd(t)
  setting method pm6
  setting basis sto-3g H C
  setting basis 6-31g(d,p)
  setting basis 6-31g*
  setting basis cc-pvqz
  setting basis gen
  setting basis pm6
  """

pub fn point(x: Str, y: Str, z: Str) -> Point { Point(coordinate(x), coordinate(y), coordinate(z)) }

fn coordinate(word: Str) -> points.Coordinate {
  points.parse_coordinate(word) catch _ { panic("'{word}' is a coordinate") }
}

pub const water = "O 0.0 0.0 0.1173\nH 0.0 0.7572 -0.4692\nH 0.0 -0.7572 -0.4692"
pub const water_in_bohr = "O 0 0 0.2217\nH 0 1.4309 -0.8867\nH 0 -1.4309 -0.8867"

pub const neutral = "charge=0 unpaired=0"

pub fn xyz_job(options: Str, atoms: Str) -> Text { "{atoms.lines().size}\n{options}\n{atoms}\n" }

pub fn deck_job(route: Str, charge: Str, atoms: Str) -> Text {
  "# {route}\n\nTitle\n\n{charge}\n{atoms}\n\n"
}

// With a route of one line, this has nine, and the last is blank.
pub fn water_job(route: Str = "B3LYP/6-31G*", charge: Str = "0 1") -> Text {
  deck_job(route, charge, water)
}

// A job that takes its atoms from an earlier one.
pub fn later_job(charge: Str, route: Str = "B3LYP/6-31G* Geom=Check") -> Text {
  "# {route}\n\nTitle\n\n{charge}\n\n"
}

pub fn linked(jobs: [Text]) -> Text { jobs.join("--Link1--\n") }

// A deck whose atoms are on lines 6 and 7, and line 8 is blank.
pub const hydroxide = "# pm6\n\nHydroxide\n\n-1 1\nO 0.0 0.0 0.0\nH 0.0 0.0 0.96\n\n"

// A job of hydroxide that's saved as w, and then a later step whose first line is 11.
pub fn two_steps(later: Str) -> Text { "%chk=w\n{hydroxide}--Link1--\n{later}" }

// Checks one job against the example table, and returns a line of text for each finding.
pub fn findings_for(options: Str, atoms: Str) -> List<Text> {
  parsed = xyz.parse(xyz_job(options, atoms)) catch e { panic("line {e.line}: {e.message}") }
  checks.check_job(parsed[0], example_table).map(found => "{found.line()}: {found.message(:xyz)}")
}

// Runs a reader, and returns its mistake as "LINE: MESSAGE", or else "accepted".
pub fn outcome<T>(parse: fn() -> T fails Mistake) -> Text {
  _ = parse() catch e { return "{e.line}: {e.message}" }
  "accepted"
}

pub fn deck_outcome(text: Str) -> Text { outcome(() => decks.parse(text, example_table)) }

pub fn pick(edit rng: Rng, choices: [Str]) -> Text { choices[rng.below(choices.size)] }
