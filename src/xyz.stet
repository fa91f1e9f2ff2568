// Reads jobs from an XYZ file. Each has a line with its number of atoms, a comment line with
// options such as charge=0, and then a line for each atom.
import ./fields { parse_fragments, parse_position, split_ghost }
import ./jobs { AtomLine, Job, Level, Options }
import ./lines { mistake, parse_count }
import ./tables { Setting }
import ./units { Unit }

// Whether the job's options and atoms are what's on the lines that they name, counting from 1.
spec fn is_read_from(job: Job, rows: [Str]) -> Bool {
  1 <= job.line
    and last_line(job) <= rows.size
    and job.options.line == job.line + 1
    and parse_options(rows[job.line], job.options.line) returns options
    and options == job.options
    and every at, atom in job.atoms {
      atom.line == job.line + 2 + at and is_parsed_from(atom, rows[atom.line - 1])
    }
}

spec fn is_parsed_from(atom: AtomLine, content: Str) -> Bool {
  parse_atom(content, atom.line) returns parsed and parsed == atom
}

spec fn last_line(job: Job) -> Int { job.line + 1 + job.atoms.size }

spec fn is_in_a_job(line: Int, jobs: [Job]) -> Bool {
  any job in jobs { job.line <= line <= last_line(job) }
}

pub fn parse(text: Str) -> List<Job> {
  claim if succeeds {
    result.size > 0 and every job in result { is_read_from(job, text.lines()) }
  }

  // No line is skipped unless it's blank.
  claim if succeeds {
    every index, row in text.lines() { row.is_blank() or is_in_a_job(index + 1, result) }
  }

  rows = text.lines()
  var jobs = List<Job>(), at = 0
  while at < rows.size {
    invariant every index in 0..at { rows[index].is_blank() or is_in_a_job(index + 1, jobs) }

    if rows[at].is_blank() {
      at += 1
      continue
    }

    count = parse_atom_count(rows[at], at + 1, jobs.last())
    job = parse_job(rows, at, count)
    at += 2 + count
    jobs.push(job)
  }

  if jobs.is_empty() { fail mistake(1, "the file has no jobs") }
  jobs
}

fn parse_atom_count(content: Str, line: Int, previous: read Job?) -> Int {
  if content.trim().parse_digits(10) is some(count) and count >= 1 { return count }

  job = previous else fail mistake(line, "expected the number of atoms, 1 or more")
  promised = job.atoms.size.with_noun("atom")
  fail mistake(line, "expected another job or the end, since line {job.line} says {promised}")
}

// Reads the job that begins at rows[start].
fn parse_job(rows: [Str], start: Size, count: Int) -> Job {
  proved require count >= 1
  claim if succeeds {
    result.line == start + 1 and result.atoms.size == count and is_read_from(result, rows)
  }

  line = start + 1
  if count > rows.size - start - 2 {
    fail mistake(line, "the file ends before this job's {count.with_noun("atom")}")
  }

  options = parse_options(rows[start + 1], line + 1)
  var atoms = List<AtomLine>()
  for at in start + 2..start + 2 + count {
    invariant atoms.size == at - start - 2
    invariant every i, atom in atoms {
      atom.line == start + 3 + i and is_parsed_from(atom, rows[atom.line - 1])
    }

    atoms.push(parse_atom(rows[at], at + 1))
  }

  Job { line, options, atoms }
}

fn parse_options(content: Str, line: Int) -> Options {
  lowered = content.lower_ascii()
  pairs = parse_pairs(lowered, line)
  charge = pairs.get("charge") else fail mistake(line, "the charge is missing, as in charge=0")
  unpaired = pairs.get("unpaired")
    else fail mistake(line, "the number of unpaired electrons is missing, as in unpaired=0")

  Options {
    line,
    charge: charge.to_int() else fail mistake(line, "charge must be a whole number"),
    unpaired: parse_count(unpaired)
      else fail mistake(line, "unpaired must be a whole number, 0 or more"),
    unit: Unit.from_name(pairs.get("units") else "angstrom")
      else fail mistake(line, "units must be angstrom, bohr, nm or pm"),
    fragments: parse_fragments(pairs.get("fragments") else "1", line),
    levels: [settings_in(pairs)],
  }
}

fn settings_in(pairs: Map<Str, Str>) -> Level {
  pairs.filter_map((kind, name) => {
    if tables.is_job_option(kind) { none } else { Setting { kind, name } }
  })
}

// Returns the KEY=VALUE words. The other words are the job's title.
fn parse_pairs(content: Str, line: Int) -> Map<Str, Str> {
  var pairs = Map<Str, Str>()
  for word in content.words() {
    (key, some(value)) = word.cut('=') else continue
    if key.is_empty() or value.is_empty() {
      fail mistake(line, "write an option as KEY=VALUE, with no spaces")
    }

    if pairs.has(key) { fail mistake(line, "{key} is given twice") }
    pairs[key] = value
  }

  pairs
}

fn parse_atom(content: Str, line: Int) -> AtomLine {
  words = content.words().list()
  [name, x, y, z] = words else fail mistake(line, "expected an atom, as 'SYMBOL X Y Z'")
  (symbol, ghost_name) = split_ghost(name)
  AtomLine { symbol, ghost_name, line, position: parse_position(x, y, z, line) }
}
