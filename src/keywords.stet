// Splits the text of a route into keywords, and a keyword into its options.

// The text includes the keyword's options, and `start` is its offset in the route.
pub data Keyword { text: Str, start: Size }

// Returns the keywords on each side of the route's //. A route without one has a single side.
pub fn by_side(route: Str) -> List<List<Keyword>> {
  var sides: List<List<Keyword>> = [[]], at = 0
  while route.bytes.decode_char(at) is some((letter, size)) {
    if route[at..].starts_with("//") {
      sides.push([])
      at += 2
    } else if is_separator(letter) {
      at += size
    } else {
      text = first_keyword(route[at..])
      sides[sides.size - 1].push(Keyword { text, start: at })
      at += text.size
    }
  }

  sides
}

fn is_separator(letter: Char) -> Bool { letter.is_space() or letter is ',' | '/' }

// A keyword ends at the first separator outside its parentheses, or else with the route.
fn first_keyword(text: Str) -> Str {
  var size = 0, depth = 0
  for letter in text.chars {
    if depth == 0 and is_separator(letter) { break }
    if letter == '(' { depth += 1 }
    if letter == ')' and depth > 0 { depth -= 1 }
    size += letter.utf8_size()
  }

  text[..size]
}

// Returns the offset in the route of a ) that closes nothing, or else of the keyword itself if it
// leaves a ( open.
pub fn Keyword.unmatched_parenthesis(self) -> Size? {
  var depth = 0
  for at, byte in @text.bytes {
    if byte == '(' { depth += 1 }
    if byte == ')' { depth -= 1 }
    if depth < 0 { return @start + at }
  }

  if depth > 0 { @start } else { none }
}

const between_options = ascii_set("(),/ \t\n")

// Reads NAME=A, NAME(A) or NAME=(A,B). Returns none if the keyword has another name.
pub fn Keyword.options_of(self, name: Str) -> List<Str>? {
  rest = try @text.strip_prefix(name)
  if not (rest.is_empty() or rest.starts_with("=") or rest.starts_with("(")) { return none }
  rest.trim_prefix("=").split_in(between_options).filter(option => not option.is_empty())
}
