// Works out whether a flawed geometry was written in another unit than the one that it declares.
import ./atoms { Atom }
import ./contacts { contact, contact_of }
import ./findings { Mixup }
import ./geometry
import ./shapes
import ./units { Unit }

// Suggests the unit in which the geometry has a bond, and no flaw at all. At most one can fit,
// since the range of plausible bonds is narrower than the gap between any two units.
pub fn suggest(atoms: [Atom], declared: Unit, max_fragments: Size) -> Mixup? {
  claim if result is some(mixup) {
    mixup.suggested != declared
      and shapes.is_sound(atoms, mixup.suggested, max_fragments)
      and shapes.has_contact(atoms, :bond, mixup.suggested)
  }

  for unit in Unit.all {
    if unit == declared { continue }
    (first, second) = first_bond_if_none_is_short(atoms, unit) else continue
    if not geometry.flaws(atoms, unit, max_fragments).is_empty() { continue }

    return Mixup {
      declared,
      suggested: unit,
      first: atoms[first].label,
      second: atoms[second].label,
      declared_length: declared.length(atoms[first].position, atoms[second].position),
      suggested_length: unit.length(atoms[first].position, atoms[second].position),
    }
  }

  none
}

// A unit that shrinks the molecule too far is nearly always ruled out by the first pair, which
// saves listing all of its flaws.
fn first_bond_if_none_is_short(atoms: [Atom], unit: Unit) -> (Size, Size)? {
  claim if result is some((first, second)) {
    first < second < atoms.size and contact_of(atoms[first], atoms[second], unit) == :bond
  }

  var bond: (Size, Size)? = none
  for second in 0..atoms.size {
    for first in 0..second {
      match contact(atoms[first], atoms[second], unit) {
        :overlap | :short_bond => return none
        :bond => if bond is none { bond = (first, second) }
        :apart => {}
      }
    }
  }

  bond
}
