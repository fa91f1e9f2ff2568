// Finds what's wrong with a molecule's shape, when its coordinates are read in a given unit.
import ./atoms { Atom, Label }
import ./contacts { contact, contact_of, neighbors_of }
import ./findings { Finding, Overbonded, Pair, Stray, has_error }
import ./fragments { Grouping, fragments_of }
import ./jobs { FragmentRange }
import ./shapes { has_flaw }
import ./units { Unit }

// The flaws are overlaps, short bonds, overbonded atoms and stray fragments. They're kept apart
// because only they have a say in whether another unit is suggested.
pub data Survey { flaws: List<Finding>, close_contacts: List<Finding>, fragment_count: Size }

pub fn survey(atoms: [Atom], unit: Unit, expected: FragmentRange) -> Survey {
  claim result.flaws.is_empty() == shapes.is_sound(atoms, unit, expected.high)
  claim has_error(result.flaws) == shapes.is_broken(atoms, unit, expected.high)
  claim every finding in result.flaws { has_flaw(atoms, finding, unit, expected) }
  claim every finding in result.close_contacts { shapes.has_close_contact(atoms, finding, unit) }
  claim if result.flaws.is_empty() {
    result.close_contacts.is_empty() == not shapes.has_contact(atoms, :close_contact, unit)
  }

  claim result.fragment_count == fragments_of(atoms, unit).size

  (near_flaws, close_contacts, fragments) = compare_pairs(atoms, unit)
  stray_flaws = strays(atoms, fragments, expected)
  found = near_flaws + stray_flaws
  prove every finding in found {
    not shapes.is_sound(atoms, unit, expected.high)
      and (finding.severity() == :warning or shapes.is_broken(atoms, unit, expected.high))
  } by {
    // Each finding is true, so it can't be about a geometry that's sound.
    shapes.flaws_are_real(atoms, finding, unit, expected)
  }

  Survey { flaws: found, close_contacts, fragment_count: fragments.size }
}

// Returns the flaws between neighbors, the close contacts and the fragments. Every pair is
// compared, but bonds are kept for only one atom at a time, since a geometry that's far too small
// bonds everything to everything.
fn compare_pairs(atoms: [Atom], unit: Unit) -> (List<Finding>, List<Finding>, List<List<Int>>) {
  claim result.2 == fragments_of(atoms, unit)
  claim every finding in result.0 { shapes.has_near_flaw(atoms, finding, unit) }
  claim if shapes.has_contact(atoms, :overlap, unit) { has_error(result.0) }
  claim if result.0.is_empty() {
    not shapes.has_contact(atoms, :short_bond, unit) and not shapes.has_overbonded(atoms, unit)
  }

  claim every finding in result.1 { shapes.has_close_contact(atoms, finding, unit) }
  claim if result.0.is_empty() and result.1.is_empty() {
    not shapes.has_contact(atoms, :close_contact, unit)
  }

  var found = List<Finding>(), close_contacts = List<Finding>()
  var is_overlapping = List.filled(atoms.size, false), grouping = Grouping(atoms)
  for at, atom in atoms {
    // The fragments are built in the same pass, so that no pair has to be measured again.
    invariant grouping.has_visited(atoms, at, unit)

    invariant every finding in found { shapes.has_near_flaw(atoms, finding, unit) }
    invariant every i in 0..atoms.size {
      if is_overlapping[i] { has_error(found) }
    }

    invariant every i in 0..at {
      every j in 0..i {
        if contact_of(atoms[j], atoms[i], unit) == :overlap { is_overlapping[i] }
      }
    }

    invariant if found.is_empty() {
      every i in 0..at { is_plausible_at(atoms, i, unit) }
    }

    invariant every finding in close_contacts { shapes.has_close_contact(atoms, finding, unit) }
    invariant if found.is_empty() and close_contacts.is_empty() {
      every i in 0..at {
        every j in 0..i { contact_of(atoms[j], atoms[i], unit) != :close_contact }
      }
    }

    (near, close) = contacts.surroundings(atoms, at, unit)
    grouping.visit(atoms, at, near, unit)
    prove every other in 0..at {
      if contacts.touches(atoms, at, other, unit) { near.has(other) }
    }

    // Each colliding atom is named, but not each of its pairs, and isn't judged any further.
    if near.first_where(other => contact(atom, atoms[other], unit) == :overlap) is some(other) {
      if not is_overlapping[at] { found.push(:overlap(pair(atoms, at, other, unit))) }
      is_overlapping[at] = true
      is_overlapping[other] = true
      continue
    }

    prove if found.is_empty() {
      every i in 0..atoms.size { not is_overlapping[i] }
    }

    prove every other in 0..at { contact_of(atoms[other], atom, unit) != :overlap }
    close_contacts.append(close_pairs(atoms, at, close, is_overlapping, unit))
    found.append(bond_flaws(atoms, at, near, is_overlapping, unit))
    prove if found.is_empty() { is_plausible_at(atoms, at, unit) }
  }

  (found, close_contacts, grouping.fragments())
}

spec fn is_plausible_at(atoms: [Atom], at: Int, unit: Unit) -> Bool {
  0 <= at < atoms.size
    and neighbors_of(atoms, at, unit).size <= atoms[at].element.max_bonds
    and every other in 0..at { contact_of(atoms[other], atoms[at], unit) != :short_bond }
}

// A short bond is reported once, from its later atom.
fn bond_flaws(
  atoms: [Atom],
  at: Size,
  near: [Int],
  is_overlapping: [Bool],
  unit: Unit,
) -> List<Finding> {
  proved require at < atoms.size, near == neighbors_of(atoms, at, unit)
  claim every finding in result { shapes.has_near_flaw(atoms, finding, unit) }
  claim if result.is_empty() {
    near.size <= atoms[at].element.max_bonds and every other in near {
      if other < at and not is_overlapping[other] {
        contact_of(atoms[at], atoms[other], unit) != :short_bond
      }
    }
  }

  atom = atoms[at]
  var found = List<Finding>()
  for other in near {
    if other >= at or is_overlapping[other] { continue }
    if contact(atom, atoms[other], unit) == :short_bond {
      found.push(:short_bond(pair(atoms, at, other, unit)))
    }
  }

  max_bonds = atom.element.max_bonds
  if near.size > max_bonds {
    overbonded = Overbonded { atom: atom.label, neighbors: labels(atoms, near), max_bonds }
    found.push(:overbonded(overbonded))
  }

  found
}

fn close_pairs(
  atoms: [Atom],
  at: Size,
  close: [Int],
  is_overlapping: [Bool],
  unit: Unit,
) -> List<Finding> {
  proved require every other in close { contacts.is_close_before(atoms, at, other, unit) }
  claim every finding in result { shapes.has_close_contact(atoms, finding, unit) }
  claim if result.is_empty() {
    every other in close { is_overlapping[other] }
  }

  var found = List<Finding>()
  for other in close {
    if not is_overlapping[other] { found.push(:close_contact(pair(atoms, at, other, unit))) }
  }

  found
}

// The largest fragments are taken to be the intended ones. A tie goes to the earlier in the file,
// and never by position.
fn strays(atoms: [Atom], fragments: [List<Int>], expected: FragmentRange) -> List<Finding> {
  claim result.is_empty() == (fragments.size <= expected.high)
  claim every finding in result {
    finding is :stray_fragment(stray)
      and any fragment in fragments { shapes.is_stray(atoms, fragment, fragments, stray, expected) }
  }

  if fragments.size <= expected.high { return [] }

  ranked = fragments.sorted_by(fragment => -fragment.size)
  var found = List<Finding>()
  for rank in expected.high..ranked.size {
    stray = Stray { atoms: labels(atoms, ranked[rank]), fragment_count: fragments.size, expected }

    proof rank_counts_larger(fragments, ranked, rank)
    found.push(:stray_fragment(stray))
  }

  found
}

proof fn rank_counts_larger(fragments: [[Int]], ranked: [[Int]], rank: Int) {
  require is_permutation(ranked, fragments), 0 <= rank < ranked.size
  require every i in 0..=rank { ranked[i].size >= ranked[rank].size }
  claim fragments.count(other => other.size >= ranked[rank].size) > rank
}

fn labels(atoms: [Atom], indexes: [Int]) -> List<Label> {
  claim shapes.are_labels_of(result, atoms, indexes)

  indexes.map(at => atoms[at].label)
}

// Describes two atoms that are near each other, with the earlier one first.
fn pair(atoms: [Atom], one: Int, other: Int, unit: Unit) -> Pair {
  claim if one != other {
    shapes.has_pair(atoms, result, contact_of(atoms[one], atoms[other], unit), unit)
  }

  first = atoms[min(one, other)]
  second = atoms[max(one, other)]
  Pair {
    first: first.label,
    second: second.label,
    length: unit.length(first.position, second.position),
    usual: contacts.usual_length(first, second),
  }
}
