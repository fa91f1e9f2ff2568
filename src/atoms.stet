// An atom whose element has been found in the table.
import ./points { Point }
import ./tables { Element }

// How a finding names an atom, as in "H3 (line 5)". The number is its place in the job, from 1.
pub data Label { symbol: Text, number: Int, line: Int }

pub Label is Shown {
  fn text(self) -> Text { "{@symbol}{@number} (line {@line})" }
}

pub data Atom { label: Label, element: Element, position: Point }

// Lists the elements in the order in which they first appear, as in "CH4O".
pub fn formula(atoms: [Atom]) -> Text {
  var counts = Map<Text, Int>()
  for atom in atoms { counts.increment(atom.element.symbol) }
  counts.map((symbol, count) => if count == 1 { "{symbol}" } else { "{symbol}{count}" }).join("")
}
