// Reads jobs from an XYZ file. Each has a line with its number of atoms, a comment line with
// options such as charge=0, and then a line for each atom.
import ./lines { mistake, parse_count }
import ./points { Point }
import ./tables { Setting }
import ./units { Unit }

// An atom as it was written. The table may not know its symbol.
pub data AtomLine { symbol: Text, line: Int, position: Point }

pub type FragmentCount = Size where it >= 1

pub data Options {
  line: Int,
  charge: Int,
  unpaired: Size,
  unit: Unit,
  max_fragments: FragmentCount,
  settings: List<Setting>,
}

pub data Job { line: Int, options: Options, atoms: List<AtomLine> }

pub fn parse(text: Str) -> List<Job> {
  rows = text.lines()
  var jobs = List<Job>(), at = 0
  while at < rows.size {
    if rows[at].is_blank() {
      at += 1
      continue
    }

    count = parse_atom_count(rows[at], at + 1, jobs.last())
    job = parse_job(rows, at, count)
    at += 2 + count
    jobs.push(job)
  }

  if jobs.is_empty() { fail mistake(1, "the file has no jobs") }
  jobs
}

fn parse_atom_count(content: Str, line: Int, previous: read Job?) -> Int {
  if content.trim().parse_digits(10) is some(count) and count >= 1 { return count }

  job = previous else fail mistake(line, "expected the number of atoms, 1 or more")
  promised = job.atoms.size.with_noun("atom")
  fail mistake(line, "expected another job or the end, since line {job.line} says {promised}")
}

// Reads the job that begins at rows[start].
fn parse_job(rows: [Str], start: Size, count: Int) -> Job {
  line = start + 1
  if count > rows.size - start - 2 {
    fail mistake(line, "the file ends before this job's {count.with_noun("atom")}")
  }

  options = parse_options(rows[start + 1], line + 1)
  var atoms = List<AtomLine>()
  for at in start + 2..start + 2 + count { atoms.push(parse_atom(rows[at], at + 1)) }
  Job { line, options, atoms }
}

fn parse_options(content: Str, line: Int) -> Options {
  var pairs = parse_pairs(content, line)
  charge = pairs.get("charge") else fail mistake(line, "the charge is missing, as in charge=0")
  unpaired = pairs.get("unpaired")
    else fail mistake(line, "the number of unpaired electrons is missing, as in unpaired=0")

  Options {
    line,
    charge: charge.to_int() else fail mistake(line, "charge must be a whole number"),
    unpaired: parse_count(unpaired)
      else fail mistake(line, "unpaired must be a whole number, 0 or more"),
    unit: Unit.from_name(pairs.get("units") else "angstrom")
      else fail mistake(line, "units must be angstrom, bohr, nm or pm"),
    max_fragments: parse_fragment_count(pairs.get("fragments") else "1")
      else fail mistake(line, "fragments must be a whole number, 1 or more"),
    settings: pairs.filter_map((kind, name) => {
      if kind is "charge" | "unpaired" | "units" | "fragments" {
        none
      } else {
        Setting { kind, name }
      }
    }),
  }
}

fn parse_fragment_count(word: Str) -> FragmentCount? { FragmentCount.of(try parse_count(word)) }

// Returns the KEY=VALUE words, in lower case. The other words are the job's title.
fn parse_pairs(content: Str, line: Int) -> Map<Text, Text> {
  var pairs = Map<Text, Text>()
  lowered = content.lower_ascii()
  for word in lowered.words() {
    (key, some(value)) = word.cut('=') else continue
    if key.is_empty() or value.is_empty() {
      fail mistake(line, "write an option as KEY=VALUE, with no spaces")
    }

    if pairs.has(key) { fail mistake(line, "{key} is given twice") }
    pairs[key] = value
  }

  pairs
}

fn parse_atom(content: Str, line: Int) -> AtomLine {
  words = content.words().list()
  [symbol, x, y, z] = words else fail mistake(line, "expected an atom, as 'SYMBOL X Y Z'")
  AtomLine {
    symbol,
    line,
    position: Point(coordinate(x, line), coordinate(y, line), coordinate(z, line)),
  }
}

fn coordinate(word: Str, line: Int) -> points.Coordinate {
  points.parse_coordinate(word) catch e {
    fail mistake(line, match e {
      :not_a_number_in_range => "'{word}' isn't a number from -1e8 to 1e8"
      :too_many_places => "'{word}' has more than {points.max_places} decimal places"
    })
  }
}
