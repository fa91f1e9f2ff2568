// Reads the supplied table, which says what's known about each element.
import decimal
import ./lines { mistake, parse_count }

pub type AtomicNumber = Int where 1 <= it <= 118

// In thousandths of an angstrom. Every real radius is well inside this range, which catches a table
// that was written in picometers or nanometers.
pub type Radius = Int where 100 <= it <= 5000

pub data Element { symbol: Text, number: AtomicNumber, radius: Radius, max_bonds: Size }

pub type Table { elements: List<Element> = [] }

// Finds an element by its symbol, in any case, or by its atomic number.
pub fn Table.element(self, name: Str) -> Element? {
  if name.parse_digits(10) is some(number) {
    return @elements.first_where(element => element.number == number)
  }

  @elements.first_where(element => element.symbol.equals_no_case_ascii(name))
}

pub fn parse(text: Str) -> Table {
  var parsed = Table {}
  for index, content in text.lines() {
    line = index + 1
    (before_comment, _) = content.cut('#')
    words = before_comment.words().list()
    match words.first() else continue {
      "element" => parsed.add_element(words[1..], line)
      else => fail mistake(line, "expected a line that begins with 'element'")
    }
  }

  if parsed.elements.is_empty() { fail mistake(1, "the table has no elements") }
  parsed
}

fn Table.add_element(edit self, words: [Str], line: Int) {
  [symbol, number, radius, max_bonds] =
    words else fail mistake(line, "expected 'element SYMBOL NUMBER RADIUS MOST_BONDS'")

  if not symbol.bytes.all(byte => byte.is_letter()) {
    fail mistake(line, "a symbol can have only letters")
  }

  element = Element {
    symbol,
    number: parse_atomic_number(number)
      else fail mistake(line, "the atomic number must be from 1 to 118"),
    radius: parse_radius(radius) else fail mistake(
      line,
      "the radius must be from 0.1 to 5 angstroms, with at most 3 decimals",
    ),
    max_bonds: parse_count(max_bonds)
      else fail mistake(line, "the most bonds must be a whole number, 0 or more"),
  }

  if @element(symbol) is some(earlier) { fail mistake(line, "{earlier.symbol} is listed twice") }
  if @element(number) is some(earlier) {
    fail mistake(line, "{earlier.symbol} already has the atomic number {earlier.number}")
  }

  @elements.push(element)
}

fn parse_atomic_number(word: Str) -> AtomicNumber? { AtomicNumber.of(try word.parse_digits(10)) }
fn parse_radius(word: Str) -> Radius? { Radius.of(try decimal.read(word, 3)) }
