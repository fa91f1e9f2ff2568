// Reads jobs from an XYZ file. Each has a line with its number of atoms, a comment line with
// options such as charge=0, and then a line for each atom.
import ./lines { mistake, parse_count }
import ./points { Point }
import ./tables { Setting }
import ./units { Unit }

// An atom as it was written. The table may not know its symbol. A ghost's symbol is its element's,
// and `ghost_name` is its whole word, as in "o-bq".
pub data AtomLine { symbol: Text, ghost_name: Text? = none, line: Int, position: Point }

pub fn AtomLine.is_ghost(self) -> Bool { @ghost_name is not none }

// What to call it if the table doesn't know its symbol.
pub fn AtomLine.name(self) -> Text { @ghost_name else @symbol }

// How many fragments a job should have. Both ends are included.
pub data FragmentRange { low: Size, high: Size } where 1 <= low <= high

pub FragmentRange is Shown {
  fn text(self) -> Text {
    if @low == @high { "{@low}" } else { "{@low}-{@high}" }
  }
}

// The settings on one side of a route's //. A route without one has a single side.
pub type Side = List<Setting>

pub type Format = xyz | deck(route_line: Int, sides: List<Side>)

// `line` is XYZ's comment line, or a deck's charge line.
pub data Options {
  format: Format = :xyz,
  line: Int,
  charge: Int,
  unpaired: Size,
  unit: Unit,
  fragments: FragmentRange,
  settings: List<Setting>,
}

pub fn Options.settings_line(self) -> Int {
  match @format {
    :xyz => @line
    :deck(route_line, _) => route_line
  }
}

pub data Job { line: Int, options: Options, atoms: List<AtomLine> }

// Whether the job's options and atoms are what's on the lines that they name, counting from 1.
spec fn is_read_from(job: Job, rows: [Str]) -> Bool {
  1 <= job.line
    and last_line(job) <= rows.size
    and job.options.line == job.line + 1
    and parse_options(rows[job.line], job.options.line) returns options
    and options == job.options
    and every at, atom in job.atoms {
      atom.line == job.line + 2 + at and is_on(atom, rows[atom.line - 1])
    }
}

spec fn is_on(atom: AtomLine, content: Str) -> Bool {
  parse_atom(content, atom.line) returns parsed and parsed == atom
}

spec fn last_line(job: Job) -> Int { job.line + 1 + job.atoms.size }

spec fn has_line(jobs: [Job], line: Int) -> Bool {
  any job in jobs { job.line <= line <= last_line(job) }
}

pub fn parse(text: Str) -> List<Job> {
  claim if succeeds {
    result.size > 0 and every job in result { is_read_from(job, text.lines()) }
  }

  // No line is skipped unless it's blank.
  claim if succeeds {
    every index, row in text.lines() { row.is_blank() or has_line(result, index + 1) }
  }

  rows = text.lines()
  var jobs = List<Job>(), at = 0
  while at < rows.size {
    invariant every index in 0..at { rows[index].is_blank() or has_line(jobs, index + 1) }

    if rows[at].is_blank() {
      at += 1
      continue
    }

    count = parse_atom_count(rows[at], at + 1, jobs.last())
    job = parse_job(rows, at, count)
    at += 2 + count
    jobs.push(job)
  }

  if jobs.is_empty() { fail mistake(1, "the file has no jobs") }
  jobs
}

fn parse_atom_count(content: Str, line: Int, previous: read Job?) -> Int {
  if content.trim().parse_digits(10) is some(count) and count >= 1 { return count }

  job = previous else fail mistake(line, "expected the number of atoms, 1 or more")
  promised = job.atoms.size.with_noun("atom")
  fail mistake(line, "expected another job or the end, since line {job.line} says {promised}")
}

// Reads the job that begins at rows[start].
fn parse_job(rows: [Str], start: Size, count: Int) -> Job {
  proved require count >= 1
  claim if succeeds {
    result.line == start + 1 and result.atoms.size == count and is_read_from(result, rows)
  }

  line = start + 1
  if count > rows.size - start - 2 {
    fail mistake(line, "the file ends before this job's {count.with_noun("atom")}")
  }

  options = parse_options(rows[start + 1], line + 1)
  var atoms = List<AtomLine>()
  for at in start + 2..start + 2 + count {
    invariant atoms.size == at - start - 2
    invariant every i, atom in atoms {
      atom.line == start + 3 + i and is_on(atom, rows[atom.line - 1])
    }

    atoms.push(parse_atom(rows[at], at + 1))
  }

  Job { line, options, atoms }
}

fn parse_options(content: Str, line: Int) -> Options {
  var pairs = parse_pairs(content, line)
  charge = pairs.get("charge") else fail mistake(line, "the charge is missing, as in charge=0")
  unpaired = pairs.get("unpaired")
    else fail mistake(line, "the number of unpaired electrons is missing, as in unpaired=0")

  Options {
    line,
    charge: charge.to_int() else fail mistake(line, "charge must be a whole number"),
    unpaired: parse_count(unpaired)
      else fail mistake(line, "unpaired must be a whole number, 0 or more"),
    unit: Unit.from_name(pairs.get("units") else "angstrom")
      else fail mistake(line, "units must be angstrom, bohr, nm or pm"),
    fragments: parse_fragments(pairs.get("fragments") else "1", line),
    settings: pairs.filter_map((kind, name) => {
      if tables.is_job_option(kind) { none } else { Setting { kind, name } }
    }),
  }
}

pub fn parse_fragments(value: Str, line: Int) -> FragmentRange {
  parse_fragment_range(value)
    else fail mistake(line, "fragments must be a whole number, 1 or more, or a range such as 1-2")
}

fn parse_fragment_range(word: Str) -> FragmentRange? {
  (from, to) = word.cut('-')
  low = try parse_count(from)
  high = try parse_count(to else from)
  if not (1 <= low <= high) { return none }
  FragmentRange { low, high }
}

// Returns the KEY=VALUE words, in lower case. The other words are the job's title.
fn parse_pairs(content: Str, line: Int) -> Map<Text, Text> {
  var pairs = Map<Text, Text>()
  lowered = content.lower_ascii()
  for word in lowered.words() {
    (key, some(value)) = word.cut('=') else continue
    if key.is_empty() or value.is_empty() {
      fail mistake(line, "write an option as KEY=VALUE, with no spaces")
    }

    if pairs.has(key) { fail mistake(line, "{key} is given twice") }
    pairs[key] = value
  }

  pairs
}

fn parse_atom(content: Str, line: Int) -> AtomLine {
  words = content.words().list()
  [name, x, y, z] = words else fail mistake(line, "expected an atom, as 'SYMBOL X Y Z'")
  (symbol, ghost_name) = split_ghost(name)
  AtomLine { symbol, ghost_name, line, position: parse_position(x, y, z, line) }
}

// Returns the part of an atom's name that gives its element, and the whole name if it's a ghost's.
pub fn split_ghost(name: Str) -> (Str, Str?) {
  (element, some(suffix)) = name.cut_last('-') else return (name, none)
  if suffix.equals_no_case_ascii("bq") { (element, name) } else { (name, none) }
}

pub fn parse_position(x: Str, y: Str, z: Str, line: Int) -> Point {
  Point(coordinate(x, line), coordinate(y, line), coordinate(z, line))
}

fn coordinate(word: Str, line: Int) -> points.Coordinate {
  points.parse_coordinate(word) catch e {
    fail mistake(line, match e {
      :not_a_number_in_range => "'{word}' isn't a number from -1e8 to 1e8"
      :too_many_places => "'{word}' has more than {points.max_places} decimal places"
    })
  }
}
