// A job as it was read, from an XYZ file or from a deck.
import ./points { Point }
import ./tables { Setting }
import ./units { Unit }

// An atom as it was written. The table may not know its symbol. A ghost's symbol is its element's,
// and `ghost_name` is its whole word, as in "o-bq".
pub data AtomLine { symbol: Text, ghost_name: Text? = none, line: Int, position: Point }

pub fn AtomLine.is_ghost(self) -> Bool { @ghost_name is not none }

// What to call it if the table doesn't know its symbol.
pub fn AtomLine.name(self) -> Text { @ghost_name else @symbol }

// How many fragments a job should have. Both ends are included.
pub data FragmentRange { low: Size, high: Size } where 1 <= low <= high

pub FragmentRange is Shown {
  fn text(self) -> Text {
    if @low == @high { "{@low}" } else { "{@low}-{@high}" }
  }
}

// The settings on one side of a route's //. A route without one has a single side.
pub type Side = List<Setting>

pub type Format = xyz | deck(route_line: Int, sides: List<Side>)

// `line` is XYZ's comment line, or a deck's charge line.
pub data Options {
  format: Format = :xyz,
  line: Int,
  charge: Int,
  unpaired: Size,
  unit: Unit,
  fragments: FragmentRange,
  settings: List<Setting>,
}

pub fn Options.settings_line(self) -> Int {
  match @format {
    :xyz => @line
    :deck(route_line, _) => route_line
  }
}

pub data Job { line: Int, options: Options, atoms: List<AtomLine> }
