// Works out whether a flawed geometry was written in another unit than the one that it declares.
import ./atoms { Atom }
import ./contacts { contact, contact_of }
import ./findings { Mixup }
import ./geometry
import ./jobs { FragmentRange }
import ./shapes
import ./units { Unit }

// Suggests the unit in which the geometry has no flaw at all, and far more well-bonded atoms. At
// most one can fit, since the range of plausible bonds is narrower than the gap between any two.
pub fn suggest(atoms: [Atom], declared: Unit, expected: FragmentRange) -> Mixup? {
  claim if result is some(mixup) { shapes.has_mixup(atoms, mixup, declared, expected.high) }
  claim if result is none {
    every unit: Unit {
      unit == declared or not shapes.fits_better(atoms, unit, declared, expected.high)
    }
  }

  for unit in Unit.all {
    if unit == declared { continue }
    (first, second) = first_bond_if_none_is_short(atoms, unit) else continue
    if not geometry.survey(atoms, unit, expected).flaws.is_empty() { continue }

    // If the job may have several fragments, a unit can fit by making a bond of one collision and
    // pulling the rest apart. Those two atoms mustn't outweigh even one that's fine as it is.
    needed = 2 * count_well_bonded(atoms, declared, enough: atoms.size) + 1
    if count_well_bonded(atoms, unit, enough: needed) < needed { continue }

    return Mixup {
      declared,
      suggested: unit,
      first: atoms[first].label,
      second: atoms[second].label,
      declared_length: declared.length(atoms[first].position, atoms[second].position),
      suggested_length: unit.length(atoms[first].position, atoms[second].position),
    }
  }

  none
}

// A unit that shrinks the molecule too far is nearly always ruled out by the first pair, which
// saves listing all of its flaws.
fn first_bond_if_none_is_short(atoms: [Atom], unit: Unit) -> (Size, Size)? {
  claim if result is some((first, second)) {
    first < second < atoms.size and contact_of(atoms[first], atoms[second], unit) == :bond
  }

  claim if result is none and shapes.has_contact(atoms, :bond, unit) {
    shapes.has_contact(atoms, :overlap, unit) or shapes.has_contact(atoms, :short_bond, unit)
  }

  var bond: (Size, Size)? = none
  for second in 0..atoms.size {
    for first in 0..second {
      invariant if bond is none {
        every j in 0..second {
          every i in 0..j { contact_of(atoms[i], atoms[j], unit) != :bond }
        } and every i in 0..first { contact_of(atoms[i], atoms[second], unit) != :bond }
      }

      match contact(atoms[first], atoms[second], unit) {
        :overlap | :short_bond => return none
        :bond => if bond is none { bond = (first, second) }
        :close_contact | :apart => {}
      }
    }
  }

  bond
}

// Stops counting when it has found enough.
fn count_well_bonded(atoms: [Atom], unit: Unit, enough: Int) -> Int {
  proved require enough >= 0
  claim result == min(shapes.well_bonded_count(atoms, unit), enough)

  var count = 0
  for at in 0..atoms.size {
    if count == enough { break }
    if is_well_bonded(atoms, at, unit) { count += 1 }
  }

  count
}

fn is_well_bonded(atoms: [Atom], at: Size, unit: Unit) -> Bool {
  proved require at < atoms.size
  claim result == shapes.is_well_bonded(atoms, at, unit)

  var bonds = 0
  for other, atom in atoms {
    invariant bonds == range_list(0, other).count(done => contacts.touches(atoms, at, done, unit))

    if other == at { continue }
    match contact(atoms[at], atom, unit) {
      :overlap | :short_bond => return false
      :bond => bonds += 1
      :close_contact | :apart => {}
    }
  }

  1 <= bonds <= atoms[at].element.max_bonds
}
