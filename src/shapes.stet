// What a sound geometry is, and what each finding about one means. Only claims use these, and they
// share no code with the checks that are proved against them.
import ./atoms { Atom, Label }
import ./contacts { Contact, contact_of, length_between, neighbors_of }
import ./findings { Finding, Mixup, Overbonded, Pair, Stray }
import ./fragments { fragments_of }
import ./jobs { FragmentRange }
import ./units { Unit }

pub spec fn has_contact(atoms: [Atom], contact: Contact, unit: Unit) -> Bool {
  any second in 0..atoms.size {
    any first in 0..second { contact_of(atoms[first], atoms[second], unit) == contact }
  }
}

pub spec fn has_overbonded(atoms: [Atom], unit: Unit) -> Bool {
  any at, atom in atoms { neighbors_of(atoms, at, unit).size > atom.element.max_bonds }
}

// The flaws that no option allows.
pub spec fn is_broken(atoms: [Atom], unit: Unit, max_fragments: Int) -> Bool {
  has_contact(atoms, :overlap, unit) or fragments_of(atoms, unit).size > max_fragments
}

pub spec fn is_sound(atoms: [Atom], unit: Unit, max_fragments: Int) -> Bool {
  not is_broken(atoms, unit, max_fragments)
    and not has_contact(atoms, :short_bond, unit)
    and not has_overbonded(atoms, unit)
}

// Whether the bond lengths are plausible throughout in this unit.
pub spec fn fits(atoms: [Atom], unit: Unit, max_fragments: Int) -> Bool {
  is_sound(atoms, unit, max_fragments) and has_contact(atoms, :bond, unit)
}

// Whether the atom has a bond, and nothing is wrong with its bonds' lengths or their number.
pub spec fn is_well_bonded(atoms: [Atom], at: Int, unit: Unit) -> Bool {
  opaque

  0 <= at < atoms.size
    and 1 <= neighbors_of(atoms, at, unit).size <= atoms[at].element.max_bonds
    and every other in 0..atoms.size {
      if contacts.touches(atoms, at, other, unit) {
        contact_of(atoms[at], atoms[other], unit) == :bond
      }
    }
}

pub spec fn well_bonded_count(atoms: [Atom], unit: Unit) -> Int {
  range_list(0, atoms.size).count(at => is_well_bonded(atoms, at, unit))
}

// Whether this unit fits, and accounts for the bonds far better than the declared one.
pub spec fn fits_better(atoms: [Atom], unit: Unit, declared: Unit, max_fragments: Int) -> Bool {
  fits(atoms, unit, max_fragments)
    and well_bonded_count(atoms, unit) > 2 * well_bonded_count(atoms, declared)
}

// Whether the geometry has a flaw as it's declared, and another unit fits it better.
pub spec fn is_mixed_up(atoms: [Atom], declared: Unit, max_fragments: Int) -> Bool {
  not is_sound(atoms, declared, max_fragments)
    and any unit: Unit { fits_better(atoms, unit, declared, max_fragments) }
}

// Whether the suggested unit fits, and the example is one of its bonds, with the right lengths.
pub spec fn has_mixup(atoms: [Atom], mixup: Mixup, declared: Unit, max_fragments: Int) -> Bool {
  mixup.declared == declared
    and mixup.suggested != declared
    and fits_better(atoms, mixup.suggested, declared, max_fragments)
    and any second in 0..atoms.size {
      any first in 0..second { is_example(atoms[first], atoms[second], mixup) }
    }
}

pub spec fn is_example(first: Atom, second: Atom, mixup: Mixup) -> Bool {
  contact_of(first, second, mixup.suggested) == :bond
    and mixup.first == first.label
    and mixup.second == second.label
    and mixup.declared_length == length_between(first, second, mixup.declared)
    and mixup.suggested_length == length_between(first, second, mixup.suggested)
}

// Whether the finding is true of these atoms, with the labels and the numbers that it gives.
pub spec fn has_flaw(atoms: [Atom], finding: Finding, unit: Unit, expected: FragmentRange) -> Bool {
  opaque

  :stray_fragment(stray) = finding else return has_near_flaw(atoms, finding, unit)
  all = fragments_of(atoms, unit)
  any fragment in all { is_stray(atoms, fragment, all, stray, expected) }
}

pub spec fn has_near_flaw(atoms: [Atom], finding: Finding, unit: Unit) -> Bool {
  opaque

  match finding {
    :overlap(pair) => has_pair(atoms, pair, :overlap, unit)
    :short_bond(pair) => has_pair(atoms, pair, :short_bond, unit)
    :overbonded(found) => any at in 0..atoms.size { is_overbonded(atoms, at, found, unit) }
    else => false
  }
}

pub spec fn has_close_contact(atoms: [Atom], finding: Finding, unit: Unit) -> Bool {
  finding is :close_contact(pair) and has_pair(atoms, pair, :close_contact, unit)
}

pub spec fn has_pair(atoms: [Atom], pair: Pair, contact: Contact, unit: Unit) -> Bool {
  any second in 0..atoms.size {
    any first in 0..second {
      contact_of(atoms[first], atoms[second], unit) == contact
        and is_pair(atoms[first], atoms[second], pair, unit)
    }
  }
}

pub spec fn is_pair(first: Atom, second: Atom, pair: Pair, unit: Unit) -> Bool {
  pair.first == first.label
    and pair.second == second.label
    and pair.length == length_between(first, second, unit)
    and pair.usual == first.element.radius + second.element.radius
}

pub spec fn is_overbonded(atoms: [Atom], at: Int, found: Overbonded, unit: Unit) -> Bool {
  0 <= at < atoms.size
    and found.atom == atoms[at].label
    and are_labels_of(found.neighbors, atoms, neighbors_of(atoms, at, unit))
    and found.neighbors.size > found.max_bonds
    and found.max_bonds == atoms[at].element.max_bonds
}

// A fragment is stray only if the job has all that it may have in others that are no smaller.
pub spec fn is_stray(
  atoms: [Atom],
  fragment: [Int],
  all: [[Int]],
  stray: Stray,
  expected: FragmentRange,
) -> Bool {
  are_labels_of(stray.atoms, atoms, fragment)
    and all.count(other => other.size >= fragment.size) > expected.high
    and stray.fragment_count == all.size
    and stray.expected == expected
}

pub spec fn are_labels_of(labels: [Label], atoms: [Atom], indexes: [Int]) -> Bool {
  labels.size == indexes.size
    and every i, at in indexes { 0 <= at < atoms.size and labels[i] == atoms[at].label }
}

// A sound geometry has no true finding, and one that isn't broken has no true error.
pub proof fn flaws_are_real(atoms: [Atom], finding: Finding, unit: Unit, expected: FragmentRange) {
  require has_flaw(atoms, finding, unit, expected)
  claim not is_sound(atoms, unit, expected.high)
  claim if finding.severity() == :error { is_broken(atoms, unit, expected.high) }
}

pub spec fn has_no_lone_atom(atoms: [Atom], unit: Unit) -> Bool {
  every at in 0..atoms.size {
    any other in 0..atoms.size { contacts.touches(atoms, at, other, unit) }
  }
}

// This is said without the definition of a fragment, so it would catch a slip in that.
pub proof fn one_molecule_has_no_lone_atom(atoms: [Atom], unit: Unit) {
  require fits(atoms, unit, 1), atoms.size <= Size.max_items()
  claim has_no_lone_atom(atoms, unit)

  prove every at in 0..atoms.size {
    any other in 0..atoms.size { contacts.touches(atoms, at, other, unit) }
  } by {
    fragments.lone_atom_is_a_fragment(atoms, at, unit)
  }
}

// Whether every two atoms have a plausible bond, or are at least 1.200 Å apart.
pub spec fn has_room(atoms: [Atom], unit: Unit) -> Bool {
  every second in 0..atoms.size {
    every first in 0..second {
      contact_of(atoms[first], atoms[second], unit) == :bond
        or length_between(atoms[first], atoms[second], unit) >= 1200
    }
  }
}
