// Finds what's wrong with a molecule's shape, when its coordinates are read in a given unit.
import ./atoms { Atom, Label }
import ./contacts { contact, contact_of }
import ./findings { Finding, Overbonded, Pair, Stray }
import ./fragments { Grouping, fragments_of }
import ./units { Unit }

pub spec fn has_overlap(atoms: [Atom], unit: Unit) -> Bool {
  any at in 0..atoms.size {
    any other in 0..at { contact_of(atoms[at], atoms[other], unit) == :overlap }
  }
}

// No two atoms are too close, and none has too many bonds.
pub spec fn has_plausible_bonds(atoms: [Atom], unit: Unit) -> Bool {
  every at in 0..atoms.size { is_plausible_at(atoms, at, unit) }
}

spec fn is_plausible_at(atoms: [Atom], at: Int, unit: Unit) -> Bool {
  bonds = range_list(0, atoms.size).count(other => contacts.touches(atoms, at, other, unit))
  0 <= at < atoms.size
    and bonds <= atoms[at].element.max_bonds
    and every other in 0..at { contact_of(atoms[at], atoms[other], unit) is :bond | :apart }
}

// Every pair is compared, but bonds are kept for only one atom at a time, since a geometry that's
// far too small bonds everything to everything.
pub fn flaws(atoms: [Atom], unit: Unit, max_fragments: Size) -> List<Finding> {
  claim if has_overlap(atoms, unit) { result.any(finding => finding is :overlap(_)) }
  claim if result.is_empty() { has_plausible_bonds(atoms, unit) }
  claim if result.is_empty() { fragments_of(atoms, unit).size <= max_fragments }

  var found = List<Finding>(), is_overlapping = List.filled(atoms.size, false)
  var grouping = Grouping(atoms)
  for at, atom in atoms {
    invariant grouping.has_visited(atoms, at, unit)
    invariant is_overlapping.size == atoms.size
    invariant every i in 0..atoms.size {
      if is_overlapping[i] { found.any(f => f is :overlap(_)) }
    }

    invariant every i in 0..at {
      every j in 0..i {
        if contact_of(atoms[i], atoms[j], unit) == :overlap { is_overlapping[i] }
      }
    }

    invariant if found.is_empty() {
      every i in 0..at { is_plausible_at(atoms, i, unit) }
    }

    near = grouping.visit(atoms, at, unit)

    // Each colliding atom is named, but not each of its pairs, and its bonds aren't judged.
    if near.first_where(other => contact(atom, atoms[other], unit) == :overlap) is some(other) {
      if not is_overlapping[at] { found.push(:overlap(pair(atoms, at, other, unit))) }
      is_overlapping[at] = true
      is_overlapping[other] = true
      continue
    }

    prove every other in 0..at {
      if contact_of(atom, atoms[other], unit) != :apart { near.has(other) }
    }

    prove near.size
      == range_list(0, atoms.size).count(other => contacts.touches(atoms, at, other, unit))
    prove if found.is_empty() {
      every i in 0..atoms.size { not is_overlapping[i] }
    }

    prove every other in 0..at { contact_of(atom, atoms[other], unit) != :overlap }
    found.append(bond_flaws(atoms, at, near, is_overlapping, unit))
    prove if found.is_empty() {
      every other in 0..at { contact_of(atom, atoms[other], unit) != :short_bond }
    }

    prove if found.is_empty() { is_plausible_at(atoms, at, unit) }
  }

  found + strays(atoms, grouping.fragments(), max_fragments)
}

// A short bond is reported once, from its later atom.
fn bond_flaws(
  atoms: [Atom],
  at: Size,
  near: [Int],
  is_overlapping: [Bool],
  unit: Unit,
) -> List<Finding> {
  claim if result.is_empty() {
    near.size <= atoms[at].element.max_bonds and every other in near {
      if other < at and not is_overlapping[other] {
        contact_of(atoms[at], atoms[other], unit) != :short_bond
      }
    }
  }

  atom = atoms[at]
  var found = List<Finding>()
  for other in near {
    if other >= at or is_overlapping[other] { continue }
    if contact(atom, atoms[other], unit) == :short_bond {
      found.push(:short_bond(pair(atoms, at, other, unit)))
    }
  }

  max_bonds = atom.element.max_bonds
  if near.size > max_bonds {
    neighbors = labels(atoms, near)
    found.push(:overbonded(Overbonded { atom: atom.label, neighbors, max_bonds }))
  }

  found
}

// The largest fragments are taken to be the intended ones. A tie goes to the earlier in the file,
// and never by position.
fn strays(atoms: [Atom], fragments: [List<Int>], max_fragments: Size) -> List<Finding> {
  claim result.is_empty() == (fragments.size <= max_fragments)

  if fragments.size <= max_fragments { return [] }

  ranked = fragments.sorted_by(fragment => -fragment.size)
  ranked[max_fragments..].map(fragment => Finding.stray_fragment(Stray {
    atoms: labels(atoms, fragment),
    fragment_count: fragments.size,
    max_fragments,
  }))
}

fn labels(atoms: [Atom], indexes: [Int]) -> List<Label> { indexes.map(at => atoms[at].label) }

// Describes two atoms that are near each other, with the earlier one first.
fn pair(atoms: [Atom], one: Int, other: Int, unit: Unit) -> Pair {
  first = atoms[min(one, other)]
  second = atoms[max(one, other)]
  Pair {
    first: first.label,
    second: second.label,
    length: unit.length(first.position, second.position),
    usual: contacts.usual_length(first, second),
  }
}
