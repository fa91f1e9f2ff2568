// An atom whose element has been found in the table.
import ./points { Point }
import ./tables { Element }

// How a finding names an atom, as in "H3 (line 5)" or "O4-Bq (line 9)". The number is its place in
// the job, from 1.
pub data Label { symbol: Text, number: Int, is_ghost: Bool = false, line: Int }

pub Label is Shown {
  fn text(self) -> Text {
    suffix = if @is_ghost { "-Bq" } else { "" }
    "{@symbol}{@number}{suffix} (line {@line})"
  }
}

pub data Atom { label: Label, element: Element, position: Point }

// A ghost has its element's size and basis functions, but no nucleus and no electrons.
pub fn Atom.is_ghost(self) -> Bool { @label.is_ghost }

// Lists the elements in the order in which they first appear, as in "CH4O", without the ghosts.
pub fn formula(atoms: [Atom]) -> Text {
  var counts = Map<Text, Int>()
  for atom in atoms {
    if not atom.is_ghost() { counts.increment(atom.element.symbol) }
  }

  counts.map((symbol, count) => if count == 1 { "{symbol}" } else { "{symbol}{count}" }).join("")
}
