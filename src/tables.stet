// Reads the supplied table, which says what's known about each element, and which calculation
// settings are available.
import decimal
import ./lines { mistake, parse_count }

pub type AtomicNumber = Int where 1 <= it <= 118

// In thousandths of an angstrom. Every real radius is well inside this range, which catches a table
// that was written in picometers or nanometers.
pub type Radius = Int where 100 <= it <= 5000

pub data Element { symbol: Text, number: AtomicNumber, radius: Radius, max_bonds: Size }

// A calculation setting, such as basis=def2-svp, in lower case.
pub data Setting { kind: Text, name: Text }

pub Setting is Shown {
  fn text(self) -> Text { "{@kind}={@name}" }
}

// A job reads these itself, and never looks them up in the table. The kind is in lower case.
pub fn is_job_option(kind: Str) -> Bool { kind is "charge" | "unpaired" | "units" | "fragments" }

// What a setting can be used for. Each range has its first and last atomic number.
pub data Limits { is_closed_shell: Bool = false, ranges: List<(Int, Int)> = [] }

pub fn Limits.covers(self, element: Element) -> Bool {
  @ranges.is_empty() or @ranges.any(((first, last)) => first <= element.number <= last)
}

pub type Table { elements: List<Element> = [], settings: Map<Setting, Limits> = Map() }

// Finds an element by its symbol, in any case, or by its atomic number.
pub fn Table.element(self, name: Str) -> Element? {
  if name.parse_digits(10) is some(number) {
    return @elements.first_where(element => element.number == number)
  }

  @elements.first_where(element => element.symbol.equals_no_case_ascii(name))
}

// Returns none if the setting isn't available.
pub fn Table.limits(self, setting: Setting) -> read Limits? { @settings.get(setting) }

pub fn Table.names_of(self, kind: Str) -> List<Text> {
  @settings.keys().filter(setting => setting.kind == kind).map(setting => setting.name)
}

// The name is in lower case.
pub fn Table.settings_named(self, name: Str) -> List<Setting> {
  @settings.filter_map((setting, _) => if setting.name == name { setting } else { none })
}

pub fn parse(text: Str) -> Table {
  var parsed = Table {}
  for index, content in text.lines() {
    line = index + 1
    (before_comment, _) = content.cut('#')
    words = before_comment.words().list()
    match words.first() else continue {
      "element" => parsed.add_element(words[1..], line)
      "setting" => parsed.add_setting(words[1..], line)
      else => fail mistake(line, "expected a line that begins with 'element' or 'setting'")
    }
  }

  if parsed.elements.is_empty() { fail mistake(1, "the table has no elements") }
  parsed
}

fn Table.add_element(edit self, words: [Str], line: Int) {
  [symbol, number, radius, max_bonds] =
    words else fail mistake(line, "expected 'element SYMBOL NUMBER RADIUS MOST_BONDS'")

  if not symbol.bytes.all(byte => byte.is_letter()) {
    fail mistake(line, "a symbol can have only letters")
  }

  element = Element {
    symbol,
    number: parse_atomic_number(number)
      else fail mistake(line, "the atomic number must be from 1 to 118"),
    radius: parse_radius(radius) else fail mistake(
      line,
      "the radius must be from 0.1 to 5 angstroms, with at most 3 decimals",
    ),
    max_bonds: parse_count(max_bonds)
      else fail mistake(line, "the most bonds must be a whole number, 0 or more"),
  }

  if @element(symbol) is some(earlier) { fail mistake(line, "{earlier.symbol} is listed twice") }
  if @element(number) is some(earlier) {
    fail mistake(line, "{earlier.symbol} already has the atomic number {earlier.number}")
  }

  @elements.push(element)
}

fn Table.add_setting(edit self, words: [Str], line: Int) {
  [kind, name, ..] = words else fail mistake(line, "expected 'setting KIND NAME', then any limits")

  // Any bytes that weren't UTF-8 have become this character, so they'd all match each other.
  if kind.contains("\u{fffd}") or name.contains("\u{fffd}") {
    fail mistake(line, "a setting has to be in UTF-8")
  }

  setting = Setting { kind: kind.lower_ascii(), name: name.lower_ascii() }
  if is_job_option(setting.kind) {
    options = "charge, unpaired, units and fragments"
    fail mistake(line, "'{kind}' can't be a setting, since {options} are a job's own options")
  }

  // An XYZ job's option is cut at its first =, so it could never ask for this kind.
  if kind.has('=') {
    fail mistake(line, "'{kind}' can't be a setting's kind, since it has an =")
  }

  if @settings.has(setting) { fail mistake(line, "{setting} is listed twice") }

  var limits = Limits {}
  for word in words[2..] {
    if word == "closed-shell" {
      limits.is_closed_shell = true
      continue
    }

    limits.ranges.push(
      @parse_range(word) else fail mistake(
        line,
        "'{word}' isn't closed-shell, an element above or a range such as H-Kr",
      )
    )
  }

  @settings[setting] = limits
}

fn Table.parse_range(self, word: Str) -> (Int, Int)? {
  (from, to) = word.cut('-')
  first = try @element(from)
  last = try @element(to else from)
  if first.number > last.number { return none }
  (first.number, last.number)
}

fn parse_atomic_number(word: Str) -> AtomicNumber? { AtomicNumber.of(try word.parse_digits(10)) }
fn parse_radius(word: Str) -> Radius? { Radius.of(try decimal.read(word, 3)) }
