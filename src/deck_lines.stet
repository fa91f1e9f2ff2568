// What a single line of a Gaussian deck says.
import decimal
import ./fields
import ./jobs { AtomLine }
import ./lines { mistake }

// A `comment` is a line that has nothing else, and a `link` is --Link1--.
pub type Kind = content | comment | blank | link

pub fn kind_of(row: Str) -> Kind {
  content = content_of(row)
  if content.is_blank() {
    return if row.has('!') { :comment } else { :blank }
  }

  if content.equals_no_case_ascii("--link1--") { :link } else { :content }
}

pub fn content_of(row: Str) -> Str { row.cut('!').0.trim() }

pub fn comment_of(row: Str) -> Str? { row.cut('!').1 }

// Commas count as spaces.
pub fn words_of(row: Str) -> List<Text> {
  spaced = content_of(row).replace(",", " ")
  spaced.words().map(word => "{word}")
}

pub data ChargeLine { line: Int, charge: Int, unpaired: Size }

pub fn parse_charge(row: Str, line: Int) -> ChargeLine {
  [charge, multiplicity] =
    words_of(row) else fail mistake(line, "expected the charge and the multiplicity, as in '0 1'")

  ChargeLine {
    line,
    charge: charge.to_int() else fail mistake(line, "the charge must be a whole number"),
    unpaired: parse_unpaired(multiplicity)
      else fail mistake(line, "the multiplicity must be a whole number, 1 or more"),
  }
}

fn parse_unpaired(multiplicity: Str) -> Size? { Size.of(try multiplicity.parse_digits(10) - 1) }

pub fn parse_atom(row: Str, line: Int) -> AtomLine {
  [name, x, y, z] = atom_words(row) else fail mistake(line, "expected an atom, as 'SYMBOL X Y Z'")
  (element, ghost_name) = fields.split_ghost(name)
  position = fields.parse_position(x, y, z, line)
  AtomLine { symbol: symbol_of(element), ghost_name, line, position }
}

// Whether a line that's outside a job's list of atoms is one all the same. The points tell it from
// connectivity and basis sets, and its name from a point charge, which is four numbers. This takes
// more than parse_atom does, since an atom that can't be read mustn't be lost either.
pub fn reads_as_atom(row: Str) -> Bool {
  if kind_of(row) != :content or content_of(row).starts_with("%") { return false }

  plain = in_plain_characters(content_of(row))
  name = plain[..name_size(plain)]
  words = plain[name.size..].words().list()
  start = if words.size > 0 and is_freeze_code(words[0]) { 1 } else { 0 }
  [x, y, z, ..] = words[start..] else return false
  not has_point(name) and has_point(x) and has_point(y) and has_point(z)
}

// Text that's copied from a paper may have its minus signs, en dashes and no-break spaces.
fn in_plain_characters(content: Str) -> Text {
  spaced = content.replace(",", " ").replace("\u{a0}", " ")
  spaced.trim().replace("\u{2212}", "-").replace("\u{2013}", "-")
}

// A name ends at the first space outside its parentheses. If one is left open, it's the first word.
fn name_size(text: Str) -> Size {
  var depth = 0
  for at, byte in text.bytes {
    if byte == '(' { depth += 1 }
    if byte == ')' { depth -= 1 }
    if depth <= 0 and byte.is_space() { return at }
  }

  if depth <= 0 { return text.size }
  text.bytes.find_where(byte => byte.is_space()) else text.size
}

// The number's size doesn't matter here, so that an atom that's out of range isn't lost either.
fn has_point(word: Str) -> Bool {
  number = word.lower_ascii().replace("d", "e")
  word.has('.') and decimal.split(number) is not none
}

// Leaves out the freeze code.
fn atom_words(row: Str) -> List<Text> {
  var words = words_of(row)
  if words.size == 5 and is_freeze_code(words[1]) { _ = words.remove(1) }
  words
}

fn is_freeze_code(word: Str) -> Bool { word is "0" | "-1" }

const digits = ascii_set("0123456789")

// C12 is a carbon, but 12 is an atomic number.
fn symbol_of(name: Str) -> Str {
  letters = name.trim_end_chars(digits)
  if not letters.is_empty() and letters.bytes.all(byte => byte.is_letter()) {
    letters
  } else {
    name
  }
}
