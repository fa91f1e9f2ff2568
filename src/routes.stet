// Reads what a Gaussian deck's route asks for, as in "#P opt B3LYP/6-31G(d,p)".
import ./deck_lines { content_of, reads_as_atom }
import ./jobs { Levels }
import ./lines { mistake }
import ./tables { Table }
import ./units { Unit }

// Where the atoms come from. Both `check` and `all_check` take them from an earlier job, and
// `all_check` takes its charge line too.
pub type Geometry = listed | check | all_check

pub data Route { levels: Levels = [[]], unit: Unit = :angstrom, geometry: Geometry = :listed }

// The route is on these lines of the deck, and the first begins with #.
pub fn parse(rows: [Str], route_lines: [Int], known: Table) -> Route {
  claim if succeeds {
    every line in route_lines { not reads_as_atom(rows[line - 1]) }
  }

  (found, unmatched_line) = keywords(rows, route_lines)
  bare_units_line = found.first_where(keyword => keyword.is_bare_units())?.line

  // Every mistake is raised from this loop, so that the earliest line's is the one reported.
  for line in route_lines {
    row = rows[line - 1]
    if reads_as_atom(row) { fail mistake(line, "an atom can't come before the title") }
    if line == unmatched_line { fail mistake(line, "the route's parentheses don't match") }
    if line == bare_units_line { fail mistake(line, "Units needs an option, as in Units=AU") }
    if has_checkpoint(row) {
      fail mistake(line, "a %chk or %oldchk has to come before the route")
    }
  }

  var route = Route { geometry: geometry_of(found) }
  for keyword in found {
    if keyword.text == divider {
      route.levels.push([])
      continue
    }

    for setting in known.settings_named(keyword.text) {
      route.levels[route.levels.size - 1].push_unique(setting)
    }

    for option in keyword.options_of("units") else [] {
      if option is "au" | "bohr" { route.unit = :bohr }
    }
  }

  route
}

// Whether the route takes its atoms from an earlier job, even if it has a mistake.
pub fn needs_source(rows: [Str], route_lines: [Int]) -> Bool {
  geometry_of(keywords(rows, route_lines).0) != :listed
}

fn geometry_of(found: [Keyword]) -> Geometry {
  var geometry = Geometry.listed
  for keyword in found {
    for option in keyword.options_of("geom") else [] {
      if option is "allcheck" | "allcheckpoint" { geometry = :all_check }
      if option is "check" | "checkpoint" and geometry == :listed { geometry = :check }
    }
  }

  geometry
}

fn has_checkpoint(row: Str) -> Bool {
  words = content_of(row).trim_prefix("#").split_in(between_options)
  words.any(word => deck_lines.is_checkpoint_word(word))
}

// The text is in lower case, and has the keyword's options. The line is the one that it begins on.
data Keyword { text: Text, line: Int }

const between_options = ascii_set("(),/ \t")

// Reads NAME=A, NAME(A) or NAME=(A,B). Returns none if the keyword has another name.
fn Keyword.options_of(self, name: Str) -> List<Str>? {
  rest = try @text.strip_prefix(name)
  if not (rest.is_empty() or rest.starts_with("=") or rest.starts_with("(")) { return none }
  rest.trim_prefix("=").split_in(between_options).filter(option => not option.is_empty())
}

fn Keyword.is_bare_units(self) -> Bool {
  @options_of("units") is some(options) and options.is_empty()
}

// This is returned as a keyword of its own, which no other can equal.
const divider = "//"

// Also returns the line of the first parenthesis that doesn't match, and reads on past it.
fn keywords(rows: [Str], route_lines: [Int]) -> (List<Keyword>, Int?) {
  var found = List<Keyword>(), keyword = Keyword { text: "", line: 0 }, depth = 0
  var unmatched_line: Int? = none
  for index, line in route_lines {
    content = content_of(rows[line - 1])
    words = if index == 0 { content.trim_prefix("#") } else { content }

    // A line's end counts as a space.
    var follows_slash = false
    for letter in "{words.lower_ascii()} ".chars {
      is_divider = follows_slash and letter == '/'
      follows_slash = depth == 0 and letter == '/' and not is_divider
      if depth == 0 and (letter.is_space() or letter is ',' | '/') {
        if not keyword.text.is_empty() { found.push(keyword) }
        if is_divider { found.push(Keyword { text: divider, line }) }
        keyword.text.clear()
        continue
      }

      if keyword.text.is_empty() { keyword.line = line }
      keyword.text.push_char(letter)
      if letter == '(' { depth += 1 }
      if letter == ')' {
        if depth > 0 { depth -= 1 } else { unmatched_line = unmatched_line else line }
      }
    }
  }

  if depth > 0 {
    unmatched_line = unmatched_line else keyword.line
    found.push(keyword)
  }

  (found, unmatched_line)
}
