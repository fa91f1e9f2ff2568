// Reads the words that mean the same in both formats: a ghost's name, a position and `fragments`.
import ./jobs { FragmentRange }
import ./lines { mistake, parse_count }
import ./points { Point }

// Returns the part of an atom's name that gives its element, and the whole name if it's a ghost's.
pub fn split_ghost(name: Str) -> (Str, Str?) {
  (element, some(suffix)) = name.cut_last('-') else return (name, none)
  if suffix.equals_no_case_ascii("bq") { (element, name) } else { (name, none) }
}

pub fn parse_position(x: Str, y: Str, z: Str, line: Int) -> Point {
  Point(coordinate(x, line), coordinate(y, line), coordinate(z, line))
}

fn coordinate(word: Str, line: Int) -> points.Coordinate {
  points.parse_coordinate(word) catch e {
    fail mistake(line, match e {
      :not_a_number_in_range => "'{word}' isn't a number from -1e8 to 1e8"
      :too_many_places => "'{word}' has more than {points.max_places} decimal places"
    })
  }
}

pub fn parse_fragments(value: Str, line: Int) -> FragmentRange {
  parse_fragment_range(value)
    else fail mistake(line, "fragments must be a whole number, 1 or more, or a range such as 1-2")
}

fn parse_fragment_range(word: Str) -> FragmentRange? {
  (from, to) = word.cut('-')
  low = try parse_count(from)
  high = try parse_count(to else from)
  if not (1 <= low <= high) { return none }
  FragmentRange { low, high }
}
