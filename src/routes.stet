// Reads what a Gaussian deck's route asks for, as in "#P opt B3LYP/6-31G(d,p)".
import ./checkpoints
import ./deck_lines { content_of, reads_as_atom }
import ./jobs { Level, Levels }
import ./keywords { Keyword }
import ./lines { Mistake, mistake }
import ./tables { Table }
import ./units { Unit }

// Where the atoms come from. Both `check` and `all_check` take them from an earlier job, and
// `all_check` takes its charge line too.
pub type Geometry = listed | check | all_check

// A route that has a mistake still gives its geometry, since a missing source may come first.
pub data Route {
  levels: Levels = [[]],
  unit: Unit = :angstrom,
  geometry: Geometry,
  mistake: Mistake? = none,
}

// The route is on these lines of the deck, and the first begins with #.
pub fn parse(rows: [Str], route_lines: [Int], known: Table) -> Route {
  claim if result.mistake is none {
    every line in route_lines { not reads_as_atom(rows[line - 1]) }
  }

  text = text_of(rows, route_lines)
  sides = keywords.by_side(text)
  found = sides.flat_map(side => side)
  geometry = geometry_of(found)
  if first_mistake(rows, route_lines, text, found) is some(first) {
    return Route { geometry, mistake: first }
  }

  Route { levels: sides.map(side => level_of(side, known)), unit: unit_of(found), geometry }
}

fn first_mistake(rows: [Str], route_lines: [Int], text: Str, found: [Keyword]) -> Mistake? {
  unmatched = found.filter_map(keyword => keyword.unmatched_parenthesis()).first()
  unmatched_line = unmatched.map(offset => line_at(offset, text, route_lines))
  bare_units = found.first_where(keyword => is_bare_units(keyword))
  bare_units_line = bare_units.map(keyword => line_at(keyword.start, text, route_lines))

  for line in route_lines {
    row = rows[line - 1]
    if reads_as_atom(row) { return mistake(line, "an atom can't come before the title") }
    if line == unmatched_line { return mistake(line, "the route's parentheses don't match") }
    if line == bare_units_line {
      return mistake(line, "Units needs an option, as in Units=AU")
    }

    if checkpoints.mistake_in_route(row, line) is some(misplaced) { return misplaced }
  }

  none
}

// The route in lower case, without its # and its comments. It keeps its line breaks.
fn text_of(rows: [Str], route_lines: [Int]) -> Text {
  joined = route_lines.map(line => content_of(rows[line - 1])).join("\n")
  joined.trim_prefix("#").lower_ascii()
}

// The deck's line for an offset in the route's text.
fn line_at(offset: Size, text: Str, route_lines: [Int]) -> Int {
  route_lines[text[..offset].count("\n")]
}

fn level_of(side: [Keyword], known: Table) -> Level {
  var level = Level()
  for keyword in side {
    for setting in known.settings_named(keyword.text) { level.push_unique(setting) }
  }

  level
}

fn unit_of(found: [Keyword]) -> Unit {
  if options_in(found, "units").any(option => option is "au" | "bohr") { :bohr } else { :angstrom }
}

fn geometry_of(found: [Keyword]) -> Geometry {
  options = options_in(found, "geom")
  if options.any(option => option is "allcheck" | "allcheckpoint") { return :all_check }
  if options.any(option => option is "check" | "checkpoint") { :check } else { :listed }
}

// The options of all the keywords that have this name.
fn options_in(found: [Keyword], name: Str) -> List<Str> {
  found.flat_map(keyword => keyword.options_of(name) else [])
}

fn is_bare_units(keyword: Keyword) -> Bool {
  keyword.options_of("units") is some(options) and options.is_empty()
}
