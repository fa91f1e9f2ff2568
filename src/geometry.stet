// Finds what's wrong with a molecule's shape, when its coordinates are read in a given unit.
import ./atoms { Atom }
import ./contacts { contact }
import ./findings { Finding, Pair }
import ./units { Unit }

// Every pair is compared, but bonds are kept for only one atom at a time, since a geometry that's
// far too small bonds everything to everything.
pub fn flaws(atoms: [Atom], unit: Unit) -> List<Finding> {
  var found = List<Finding>(), is_overlapping = List.filled(atoms.size, false)
  for at, atom in atoms {
    near = contacts.neighbors(atoms, at, unit)

    // Each colliding atom is named, but not each of its pairs, and its bonds aren't judged.
    if near.first_where(other => contact(atom, atoms[other], unit) == :overlap) is some(other) {
      if not is_overlapping[at] { found.push(:overlap(pair(atoms, at, other, unit))) }
      is_overlapping[at] = true
      is_overlapping[other] = true
      continue
    }

    for other in near {
      is_short = contact(atom, atoms[other], unit) == :short_bond
      if is_short and other < at and not is_overlapping[other] {
        found.push(:short_bond(pair(atoms, at, other, unit)))
      }
    }
  }

  found
}

// Describes two atoms that are near each other, with the earlier one first.
fn pair(atoms: [Atom], one: Int, other: Int, unit: Unit) -> Pair {
  first = atoms[min(one, other)]
  second = atoms[max(one, other)]
  Pair {
    first: first.label,
    second: second.label,
    length: unit.length(first.position.squared_distance(second.position)),
    usual: contacts.usual_length(first, second),
  }
}
