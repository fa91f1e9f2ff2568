// Reads jobs from a Gaussian deck. Each has a route, a title, and a charge line with its atoms, and
// each of those three sections ends with a blank line. A --Link1-- line begins the next job.
part deck_rules

import ./checkpoints { Checkpoints, Molecule, Names }
import ./deck_lines { ChargeLine, content_of, kind_of, parse_atom, parse_charge, reads_as_atom }
import ./fields
import ./jobs { AtomLine, FragmentRange, Job, Options }
import ./lines { Mistake, mistake }
import ./routes { Route }
import ./tables { Table }
import ./units { Unit }

pub fn is_deck(file_name: Str) -> Bool {
  lowered = file_name.lower_ascii()
  lowered.ends_with(".gjf") or lowered.ends_with(".com")
}

// The table says which of a route's keywords are settings.
pub fn parse(text: Str, known: Table) -> List<Job> {
  // Each job gives the deck's own lines, even if it's a later step, and has all of its atoms.
  claim if succeeds {
    result.size > 0 and every job in result { is_read_from(job, text.lines()) }
  }

  // Wherever it is, a line that reads as an atom is in some job, as an atom or in its title.
  claim if succeeds {
    every index, row in text.lines() {
      if reads_as_atom(row) {
        any job in result { accounts_for(job, index + 1) }
      }
    }
  }

  // Every step has a route, so none goes unread if each line that begins with # is in some job.
  claim if succeeds {
    every index, row in text.lines() {
      if content_of(row).starts_with("#") {
        any job in result { has_read(job, text.lines(), index + 1) }
      }
    }
  }

  rows = text.lines()
  if rows.is_empty() { fail mistake(1, "the file has no jobs") }

  var jobs = List<Job>(), saved = Checkpoints(), start = 0
  while start < rows.size {
    var end = start + 1
    while end < rows.size and kind_of(rows[end]) != :link { end += 1 }
    jobs.push(parse_job(rows, start, end, edit saved, known))
    start = end
  }

  jobs
}

// Reads the job in rows[start..end], and saves its molecule if it has a %chk. Unless it's the first
// job, it begins with its --Link1-- line.
//
// The mistake on the earliest line is the one reported. Reading goes from the top and stops at a
// mistake, so that's usually the one that stopped it. But two kinds are found out of turn, and are
// held until what's above them has been read:
// - A comment's, since a comment can be on any line.
// - A route's, since a missing source is on the route's first line, whichever line asks for it.
fn parse_job(rows: [Str], start: Size, end: Size, edit saved: Checkpoints, known: Table) -> Job {
  proved require start < end <= rows.size, are_read_from(saved, rows)
  proved require start == 0 or kind_of(rows[start]) == :link
  claim are_read_from(saved, rows)
  claim if succeeds {
    is_read_from(result, rows) and loses_no_atom(result, rows, start, end)
  }

  claim if succeeds { loses_no_step(result, rows, start, end) }

  comments = read_comments(rows, start, end)
  var route_mistake: Mistake? = none
  {
    (names, route_start) = parse_above_route(rows, if start == 0 { 0 } else { start + 1 })
    route_section = section_at(rows, route_start)
    line = route_section.lines[0]
    route = routes.parse(rows, route_section.lines, known)
    route_mistake = route.mistake
    source = if route.geometry == :listed {
      none
    } else {
      checkpoints.find_source(saved, names, line)
    }

    if route_mistake is some(held) { fail held }

    var molecule = parse_below_route(rows, route_section, end, route, source)
    if comments.mistake is some(held) { fail held }

    molecule.fragments = comments.fragments else molecule.fragments
    checkpoints.save(edit saved, names, molecule)
    job_of(line, route, molecule)
  } catch stopped {
    // Of several on one line, the first in this list wins.
    fail earliest([route_mistake, stopped, comments.mistake])
  }
}

// Returns the mistake on the earliest line, or the first of several there.
fn earliest(found: [Mistake?]) -> Mistake {
  found.filter_map(one => one).min_by(one => one.line) else panic("there's at least one mistake")
}

fn job_of(line: Int, take route: Route, take molecule: Molecule) -> Job {
  options = Options {
    format: :deck(line),
    line: molecule.charged.line,
    charge: molecule.charged.charge,
    unpaired: molecule.charged.unpaired,
    unit: molecule.unit,
    fragments: molecule.fragments,
    levels: take route.levels,
  }

  Job { line, options, atoms: take molecule.atoms }
}

// What a job's comments give, or else their first mistake.
data Comments { fragments: FragmentRange? = none, mistake: Mistake? = none }

fn read_comments(rows: [Str], start: Size, end: Size) -> Comments {
  var stated: FragmentRange? = none
  for at in start..end {
    comment = deck_lines.comment_of(rows[at]) else continue
    lowered = comment.lower_ascii()
    for word in lowered.words() {
      value = word.strip_prefix("fragments=") else continue
      if stated is not none {
        return Comments { mistake: mistake(at + 1, "fragments is given twice") }
      }

      stated = fields.parse_fragments(value, at + 1) catch e { return Comments { mistake: e } }
    }
  }

  Comments { fragments: stated }
}

// Reads a job's % lines, and also returns where its route begins.
fn parse_above_route(rows: [Str], start: Size) -> (Names, Size) {
  claim if succeeds {
    start <= result.1 < rows.size and content_of(rows[result.1]).starts_with("#")
  }

  claim if succeeds {
    every at in start..result.1 { hides_nothing(rows[at]) }
  }

  var names = Names {}, at = start
  while at < rows.size and can_precede_route(rows[at]) {
    names.read_line(rows[at], at + 1)
    at += 1
  }

  if at < rows.size and content_of(rows[at]).starts_with("#") { return (names, at) }
  fail expected(rows, at, "a route, which begins with #")
}

fn can_precede_route(row: Str) -> Bool {
  kind_of(row) is :blank | :comment or content_of(row).starts_with("%")
}

// Reads the rest of a job. It has a source unless it lists its own atoms.
fn parse_below_route(
  rows: [Str],
  route_section: Section,
  end: Size,
  route: Route,
  take source: Molecule?,
) -> Molecule {
  proved require if source is some(earlier) { is_on(earlier, rows) }

  (molecule, rest) = match take source {
    none => parse_molecule(rows, after_title(rows, route_section), route.unit)
    some(earlier) if route.geometry == :check =>
      parse_new_charge(rows, after_title(rows, route_section), earlier)
    some(earlier) => (earlier, after_blank(rows, route_section, "the route"))
  }

  skip(rows, rest, end)
  molecule
}

// Reads a charge line and its atoms, and also returns where the skipped rows begin.
fn parse_molecule(rows: [Str], start: Size, unit: Unit) -> (Molecule, Size) {
  proved require start <= rows.size
  claim if succeeds { is_on(result.0, rows) and start < result.0.charged.line }
  claim if succeeds {
    every index in result.0.charged.line..result.1 {
      hides_nothing(rows[index]) or has_atom_on(result.0.atoms, index + 1)
    }
  }

  section = section_at(rows, start)
  charged = parse_first_line(rows, section)
  var atoms = List<AtomLine>()
  for at in 1..section.lines.size {
    invariant are_on(atoms, rows)
    invariant atoms.size == at - 1 and every i in 1..at { atoms[i - 1].line == section.lines[i] }

    line = section.lines[at]
    atoms.push(parse_atom(rows[line - 1], line))
  }

  prove every index in charged.line..section.end {
    kind_of(rows[index]) == :comment or has_atom_on(atoms, index + 1)
  }

  if atoms.is_empty() {
    fail expected(rows, section.end, "an atom, as 'SYMBOL X Y Z'")
  }

  molecule = Molecule { charged, atoms, unit, fragments: FragmentRange { low: 1, high: 1 } }
  (molecule, after_blank(rows, section, "the atoms"))
}

// The same, for a charge line that stands alone.
fn parse_new_charge(rows: [Str], start: Size, take source: Molecule) -> (Molecule, Size) {
  proved require start <= rows.size, is_on(source, rows)
  claim if succeeds { is_on(result.0, rows) and start < result.0.charged.line }
  claim if succeeds {
    every index in result.0.charged.line..result.1 { hides_nothing(rows[index]) }
  }

  section = section_at(rows, start)
  charged = parse_first_line(rows, section)
  if section.lines.get(1) is some(line) {
    fail mistake(line, "expected a blank line, since a job with Geom=Check lists no atoms")
  }

  (Molecule { ..source, charged }, after_blank(rows, section, "the charge and the multiplicity"))
}

fn parse_first_line(rows: [Str], section: Section) -> ChargeLine {
  line = section.lines.first()
    else fail expected(rows, section.end, "the charge and the multiplicity, as in '0 1'")
  parse_charge(rows[line - 1], line)
}

// `lines` count from 1, and leave out the comments. rows[end] is a blank line or --Link1--, unless
// the file has ended.
data Section { lines: List<Int>, end: Size }

fn section_at(rows: [Str], start: Size) -> Section {
  proved require start <= rows.size
  claim start <= result.end <= rows.size
  claim every line in result.lines { start < line <= result.end }
  claim every index in start..result.end { kind_of(rows[index]) is :content | :comment }
  claim if start < rows.size and kind_of(rows[start]) == :content {
    result.lines.size > 0 and result.lines[0] == start + 1
  }

  claim every index in start..result.end {
    kind_of(rows[index]) == :comment or result.lines.has(index + 1)
  }

  claim every index in start..result.end {
    if kind_of(rows[index]) != :comment { result.lines.size > 0 and result.lines[0] <= index + 1 }
  }

  var found = List<Int>(), at = start
  while at < rows.size and kind_of(rows[at]) is :content | :comment {
    if kind_of(rows[at]) == :content { found.push(at + 1) }
    at += 1
  }

  Section { lines: found, end: at }
}

fn after_blank(rows: [Str], section: Section, name: Str) -> Size {
  if section.end < rows.size and kind_of(rows[section.end]) == :blank { return section.end + 1 }
  fail expected(rows, section.end, "a blank line after {name}")
}

fn after_title(rows: [Str], route: Section) -> Size {
  title = section_at(rows, after_blank(rows, route, "the route"))
  if title.lines.is_empty() { fail expected(rows, title.end, "a title") }
  after_blank(rows, title, "the title")
}

// Passes over what follows a job's last blank line, which mustn't hide an atom or a step.
fn skip(rows: [Str], start: Size, end: Size) {
  claim if succeeds {
    every at in start..end { hides_nothing(rows[at]) }
  }

  for at in start..end {
    if reads_as_atom(rows[at]) {
      fail mistake(at + 1, "this atom would be lost, since the job ends at blank line {start}")
    }

    if begins_step(rows[at]) {
      fail mistake(
        at + 1,
        "this line would be skipped, since no --Link1-- comes after blank line {start}",
      )
    }
  }
}

fn begins_step(row: Str) -> Bool {
  content_of(row).starts_with("#") or content_of(row).starts_with("%")
}

fn expected(rows: [Str], at: Size, wanted: Str) -> Mistake {
  if at < rows.size { return mistake(at + 1, "expected {wanted}") }
  mistake(rows.size, "the file ends without {wanted}")
}
