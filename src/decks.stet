// Reads jobs from a Gaussian deck. Each has a route, a title, and a charge line with its atoms, and
// each of those three sections ends with a blank line. A --Link1-- line begins the next job.
import ./deck_lines { comment_of, content_of, kind_of, parse_atom, parse_charge, reads_as_atom }
import ./jobs { AtomLine, FragmentRange, Job, Options }
import ./lines { mistake }
import ./routes
import ./tables { Table }

pub fn is_deck(file_name: Str) -> Bool {
  lowered = file_name.lower_ascii()
  lowered.ends_with(".gjf") or lowered.ends_with(".com")
}

// The table says which of a route's keywords are settings.
pub fn parse(text: Str, known: Table) -> List<Job> {
  rows = text.lines()
  if rows.is_empty() { fail mistake(1, "the file has no jobs") }

  var jobs = List<Job>(), start = 0
  while start < rows.size {
    var end = start + 1
    while end < rows.size and kind_of(rows[end]) != :link { end += 1 }
    jobs.push(parse_job(rows, start, end, known))
    start = end
  }

  jobs
}

// Reads the job in rows[start..end]. Unless it's the first, that begins with its --Link1-- line.
fn parse_job(rows: [Str], start: Size, end: Size, known: Table) -> Job {
  var job = parse_sections(rows, start, end, known) catch e {
    _ = stated_fragments(rows, start, e.line - 1)  // A mistake in an earlier comment comes first.
    fail e
  }

  if stated_fragments(rows, start, end) is some(range) { job.options.fragments = range }
  job
}

fn stated_fragments(rows: [Str], start: Size, end: Int) -> FragmentRange? {
  var stated: FragmentRange? = none
  for at in start..end {
    comment = comment_of(rows[at]).lower_ascii()
    for word in comment.words() {
      value = word.strip_prefix("fragments=") else continue
      if stated is not none { fail mistake(at + 1, "fragments is given twice") }
      stated = jobs.parse_fragments(value, at + 1)
    }
  }

  stated
}

fn parse_sections(rows: [Str], start: Size, end: Size, known: Table) -> Job {
  route = section_at(rows, find_route(rows, if start == 0 { 0 } else { start + 1 }))
  refuse_atoms(rows, start, route.end, "an atom can't come before the title")
  asked = routes.parse(rows, route.lines, known)

  title = section_at(rows, after_blank(rows, route, "the route"))
  if title.lines.is_empty() { fail expected(rows, title.end, "a title") }

  molecule = section_at(rows, after_blank(rows, title, "the title"))
  line = molecule.lines.first()
    else fail expected(rows, molecule.end, "the charge and the multiplicity, as in '0 1'")
  charged = parse_charge(rows[line - 1], line)

  var atoms = List<AtomLine>()
  for atom_line in molecule.lines[1..] { atoms.push(parse_atom(rows[atom_line - 1], atom_line)) }
  if atoms.is_empty() {
    fail expected(rows, molecule.end, "an atom, as 'SYMBOL X Y Z'")
  }

  rest = after_blank(rows, molecule, "the atoms")
  refuse_atoms(rows, rest, end, "this atom would be lost, since the job ends at blank line {rest}")

  options = Options {
    format: :deck(route.lines[0]),
    line,
    charge: charged.charge,
    unpaired: charged.unpaired,
    unit: asked.unit,
    fragments: FragmentRange { low: 1, high: 1 },
    settings: asked.settings,
  }

  Job { line: route.lines[0], options, atoms }
}

fn find_route(rows: [Str], start: Size) -> Size {
  var at = start
  while at < rows.size and can_precede_route(rows[at]) { at += 1 }
  if at < rows.size and content_of(rows[at]).starts_with("#") { return at }
  fail expected(rows, at, "a route, which begins with #")
}

fn can_precede_route(row: Str) -> Bool {
  kind_of(row) is :blank | :comment or content_of(row).starts_with("%")
}

// `lines` count from 1, and leave out the comments. rows[end] is a blank line or --Link1--, unless
// the file has ended.
data Section { lines: List<Int>, end: Size }

fn section_at(rows: [Str], start: Size) -> Section {
  var found = List<Int>(), at = start
  while at < rows.size and kind_of(rows[at]) is :content | :comment {
    if kind_of(rows[at]) == :content { found.push(at + 1) }
    at += 1
  }

  Section { lines: found, end: at }
}

fn after_blank(rows: [Str], section: Section, name: Str) -> Size {
  if section.end < rows.size and kind_of(rows[section.end]) == :blank { return section.end + 1 }
  fail expected(rows, section.end, "a blank line after {name}")
}

fn refuse_atoms(rows: [Str], start: Size, end: Size, message: Str) {
  for at in start..end {
    if reads_as_atom(rows[at]) { fail mistake(at + 1, message) }
  }
}

fn expected(rows: [Str], at: Size, wanted: Str) -> lines.Mistake {
  if at < rows.size { return mistake(at + 1, "expected {wanted}") }
  mistake(rows.size, "the file ends without {wanted}")
}
