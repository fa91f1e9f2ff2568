// What the tests of several modules share.
import ./checks
import ./jobs
import ./points { Point }
import ./tables { Table }

const table_bytes: [u8] = embed "../examples/table.txt"

pub fn table_text() -> Text { table_bytes.utf8() else panic("the example table is text") }

pub fn example_table() -> Table {
  tables.parse(table_text()) catch _ { panic("the example table is valid") }
}

pub const gaussian_table = """
  element H 1 0.31 1
  element C 6 0.76 4
  element O 8 0.66 3
  setting method rhf closed-shell
  setting method b3lyp
  setting method ccsd(t)
  setting method pm6
  setting basis sto-3g H C
  setting basis 6-31g(d,p)
  setting basis gen
  setting basis pm6
  """

pub fn point(x: Str, y: Str, z: Str) -> Point { Point(coordinate(x), coordinate(y), coordinate(z)) }

fn coordinate(word: Str) -> points.Coordinate {
  points.parse_coordinate(word) catch _ { panic("'{word}' is a coordinate") }
}

// Atoms, in angstroms.
pub const water = "O 0 0 0.1173\nH 0 0.7572 -0.4692\nH 0 -0.7572 -0.4692"

pub fn job_text(options: Str, atoms: Str) -> Text { "{atoms.lines().size}\n{options}\n{atoms}\n" }

// Checks one job against the example table, and returns a line of text for each finding.
pub fn findings_for(options: Str, atoms: Str) -> List<Text> {
  parsed = jobs.parse(job_text(options, atoms)) catch e { panic("line {e.line}: {e.message}") }
  checks.check_job(parsed[0], example_table()).map(found => "{found.line()}: {found.message(:xyz)}")
}
