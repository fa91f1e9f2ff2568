// Works out whether a flawed geometry was written in another unit than the one that it declares.
import ./atoms { Atom }
import ./contacts { contact, contact_of }
import ./findings { Mixup }
import ./geometry
import ./shapes
import ./units { Unit }

// Suggests the unit in which the geometry has a bond, and no flaw at all. At most one can fit,
// since the range of plausible bonds is narrower than the gap between any two units.
pub fn suggest(atoms: [Atom], declared: Unit, max_fragments: Size) -> Mixup? {
  claim if result is some(mixup) { shapes.has_mixup(atoms, mixup, declared, max_fragments) }
  claim if result is none {
    every unit: Unit {
      unit == declared or not shapes.fits(atoms, unit, max_fragments)
    }
  }

  for unit in Unit.all {
    if unit == declared { continue }
    (first, second) = first_bond_if_none_is_short(atoms, unit) else continue
    if not geometry.flaws(atoms, unit, max_fragments).is_empty() { continue }

    return Mixup {
      declared,
      suggested: unit,
      first: atoms[first].label,
      second: atoms[second].label,
      declared_length: declared.length(atoms[first].position, atoms[second].position),
      suggested_length: unit.length(atoms[first].position, atoms[second].position),
    }
  }

  none
}

// A unit that shrinks the molecule too far is nearly always ruled out by the first pair, which
// saves listing all of its flaws.
fn first_bond_if_none_is_short(atoms: [Atom], unit: Unit) -> (Size, Size)? {
  claim if result is some((first, second)) {
    first < second < atoms.size and contact_of(atoms[first], atoms[second], unit) == :bond
  }

  claim if result is none and shapes.has_contact(atoms, :bond, unit) {
    shapes.has_contact(atoms, :overlap, unit) or shapes.has_contact(atoms, :short_bond, unit)
  }

  var bond: (Size, Size)? = none
  for second in 0..atoms.size {
    for first in 0..second {
      invariant if bond is none {
        every j in 0..second {
          every i in 0..j { contact_of(atoms[i], atoms[j], unit) != :bond }
        } and every i in 0..first { contact_of(atoms[i], atoms[second], unit) != :bond }
      }

      match contact(atoms[first], atoms[second], unit) {
        :overlap | :short_bond => return none
        :bond => if bond is none { bond = (first, second) }
        :apart => {}
      }
    }
  }

  bond
}
