import ./jobs { FragmentRange }
import ./lines { Mistake }
import ./samples { point }

const hydroxide = "2\nHydroxide charge=-1 unpaired=0\nO 0 0 0\nH 0 0 0.96\n"
const bad_fragments = "fragments must be a whole number, 1 or more, or a range such as 1-2"

fn xyz_outcome(text: Str) -> Text { samples.outcome(() => parse(text)) }
fn options_outcome(options: Str) -> Text { xyz_outcome("1\n{options}\nH 0 0 0") }
fn atom_outcome(atom: Str) -> Text { xyz_outcome("1\ncharge=0 unpaired=1\n{atom}\n") }

test "a job is read with its line numbers" {
  expect parse(hydroxide) == [
    Job {
      line: 1,
      options: Options {
        line: 2,
        charge: -1,
        unpaired: 0,
        unit: :angstrom,
        fragments: FragmentRange { low: 1, high: 1 },
        levels: [[]],
      },
      atoms: [
        AtomLine { symbol: "O", line: 3, position: point("0", "0", "0") },
        AtomLine { symbol: "H", line: 4, position: point("0", "0", "0.96") },
      ],
    },
  ]
}

test "a byte-order mark, tabs and Windows line endings make no difference" {
  expect parse("\u{feff}" + hydroxide.replace("\n", " \r\n").replace(" ", "\t")) == parse(hydroxide)
}

test "a file may hold several jobs, with or without blank lines between them" {
  jobs = parse("\n{hydroxide}{hydroxide}\n\n{hydroxide}\n")
  expect jobs.map(job => job.line) == [2, 6, 12]
  expect jobs.map(job => job.atoms[1].line) == [5, 9, 15]
}

test "options may come in any order and any case" {
  expect parse(
    "1\nBasis=6-31G* UNITS=Bohr unpaired=2 an ion fragments=3 Charge=+1\nN 0 0 0"
  )[0].options
    == Options {
      line: 2,
      charge: 1,
      unpaired: 2,
      unit: :bohr,
      fragments: FragmentRange { low: 3, high: 3 },
      levels: [[Setting { kind: "basis", name: "6-31g*" }]],
    }
}

test "the number of atoms has to be right" {
  expect xyz_outcome(each("", "\n \n")) == "1: the file has no jobs"
  expect xyz_outcome(each("0\n", "-1\n", "O 0 0 0\n"))
    == "1: expected the number of atoms, 1 or more"
  expect xyz_outcome("1") == "1: the file ends before this job's 1 atom"
  expect xyz_outcome("3" + hydroxide[1..]) == "1: the file ends before this job's 3 atoms"
  expect xyz_outcome("3" + hydroxide[1..] + hydroxide) == "5: expected an atom, as 'SYMBOL X Y Z'"
  expect xyz_outcome("1" + hydroxide[1..])
    == "4: expected another job or the end, since line 1 says 1 atom"
  expect parse("9223372036854775807" + hydroxide[1..]) fails Mistake { line: 1, .. }
}

test "the charge and the unpaired electrons are never guessed" {
  expect options_outcome("unpaired=1") == "2: the charge is missing, as in charge=0"
  expect options_outcome("charge=0 mult=2")
    == "2: the number of unpaired electrons is missing, as in unpaired=0"
}

test "an option has to make sense" {
  expect options_outcome("charge=0.5 unpaired=1") == "2: charge must be a whole number"
  expect options_outcome("charge=0 unpaired=-1") == "2: unpaired must be a whole number, 0 or more"
  expect options_outcome("charge=0 unpaired=1 units=m")
    == "2: units must be angstrom, bohr, nm or pm"
  expect options_outcome("charge=0 unpaired=1 fragments=0") == "2: {bad_fragments}"
  expect options_outcome("charge=0 unpaired=1 CHARGE=1") == "2: charge is given twice"
  expect options_outcome("charge=0 unpaired=1 {each("units = bohr", "units= bohr", "units =bohr")}")
    == "2: write an option as KEY=VALUE, with no spaces"
}

test "fragments may be a range, from 1 up, whose ends are in order" {
  (low, high) = (each(0..=3), each(0..=3))
  text = "1\ncharge=0 unpaired=1 fragments={low}-{high}\nH 0 0 0"
  if 1 <= low <= high {
    expect parse(text)[0].options.fragments == FragmentRange { low, high }
  } else {
    expect xyz_outcome(text) == "2: {bad_fragments}"
  }
}

test "a range has two whole numbers and nothing else" {
  word =
    each("-", "1-", "-2", "1--2", "1-2-3", "+1-2", "1-+2", "1-2.0", "1..2", "1-{"9".repeat(20)}")
  expect options_outcome("charge=0 unpaired=1 fragments={word}") == "2: {bad_fragments}"
}

test "an atom has a symbol and exactly three coordinates" {
  expect atom_outcome(each("", "H 0 0", "H 0 0 0 0")) == "3: expected an atom, as 'SYMBOL X Y Z'"
  expect atom_outcome("H 0 nan 0") == "3: 'nan' isn't a number from -1e8 to 1e8"
  expect atom_outcome("H 0 1e-401 0") == "3: '1e-401' has more than 400 decimal places"
}
