// A job as it was read, from an XYZ file or from a deck.
import ./points { Point }
import ./tables { Setting }
import ./units { Unit }

// An atom as it was written. The table may not know its symbol. A ghost's symbol is its element's,
// and `ghost_name` is its whole word, as in "o-bq".
pub data AtomLine { symbol: Text, ghost_name: Text? = none, line: Int, position: Point }

pub fn AtomLine.is_ghost(self) -> Bool { @ghost_name is not none }

// What to call it if the table doesn't know its symbol.
pub fn AtomLine.name(self) -> Text { @ghost_name else @symbol }

// How many fragments a job should have. Both ends are included.
pub data FragmentRange { low: Size, high: Size } where 1 <= low <= high

pub FragmentRange is Shown {
  fn text(self) -> Text {
    if @low == @high { "{@low}" } else { "{@low}-{@high}" }
  }
}

// The settings of one level of theory, such as a method and its basis. None is listed twice.
pub type Level = List<Setting>

// A deck's job has a level for each side of its route's //. Any other job has just one.
pub type Levels = List<Level> where it.size > 0

pub type Format = xyz | deck(route_line: Int)

// `line` is XYZ's comment line, or a deck's charge line.
pub data Options {
  format: Format = :xyz,
  line: Int,
  charge: Int,
  unpaired: Size,
  unit: Unit,
  fragments: FragmentRange,
  levels: Levels,
}

// The settings of all the levels, each once, in the order in which they were asked for.
pub fn Options.settings(self) -> List<read Setting> {
  claim every setting: Setting { result.has(setting) == @asks_for(setting) }

  // The first level has no repeats, and an XYZ job's may be too long to search for each setting.
  var found = List<read Setting>()
  for asked in @levels[0] { found.push(asked) }
  for at in 1..@levels.size {
    spec before = found
    for count, asked in @levels[at] {
      invariant every setting: Setting {
        found.has(setting)
          == (before.has(setting) or any i in 0..count { @levels[at][i] == setting })
      }

      if not found.has(asked) { found.push(asked) }
    }
  }

  found
}

pub spec fn Options.asks_for(self, setting: Setting) -> Bool {
  any level in @levels { level.has(setting) }
}

pub fn Options.settings_line(self) -> Int {
  match @format {
    :xyz => @line
    :deck(route_line) => route_line
  }
}

pub data Job { line: Int, options: Options, atoms: List<AtomLine> }
