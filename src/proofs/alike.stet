// What the proofs about motion, formats and ghosts share: two molecules with the same elements and
// the same contacts are judged alike.
part of checks

spec fn have_same_elements(atoms: [Atom], others: [Atom]) -> Bool {
  others.size == atoms.size
    and every at in 0..atoms.size { others[at].element == atoms[at].element }
}

spec fn have_same_ghosts(atoms: [Atom], others: [Atom]) -> Bool {
  others.size == atoms.size
    and every at in 0..atoms.size { others[at].is_ghost() == atoms[at].is_ghost() }
}

spec fn have_same_contacts(atoms: [Atom], others: [Atom], unit: Unit) -> Bool {
  others.size == atoms.size and every a in 0..atoms.size {
    every b in 0..atoms.size {
      contact_of(others[a], others[b], unit) == contact_of(atoms[a], atoms[b], unit)
    }
  }
}

spec fn are_judged_alike(atoms: [Atom], others: [Atom], unit: Unit, max_fragments: Int) -> Bool {
  shapes.is_broken(others, unit, max_fragments) == shapes.is_broken(atoms, unit, max_fragments)
    and shapes.is_sound(others, unit, max_fragments) == shapes.is_sound(atoms, unit, max_fragments)
    and shapes.fits(others, unit, max_fragments) == shapes.fits(atoms, unit, max_fragments)
    and shapes.has_contact(others, :close_contact, unit)
      == shapes.has_contact(atoms, :close_contact, unit)
    and fragments_of(others, unit).size == fragments_of(atoms, unit).size
    and shapes.well_bonded_count(others, unit) == shapes.well_bonded_count(atoms, unit)
}

proof fn contacts_decide(atoms: [Atom], others: [Atom], unit: Unit, max_fragments: Int) {
  require have_same_elements(atoms, others), have_same_contacts(atoms, others, unit)
  claim are_judged_alike(atoms, others, unit, max_fragments)

  contacts_decide_fragments(atoms, others, unit)
  contacts_decide_well_bonded(atoms, others, unit)

  prove shapes.has_overbonded(others, unit) == shapes.has_overbonded(atoms, unit)
  prove every contact: contacts.Contact {
    shapes.has_contact(others, contact, unit) == shapes.has_contact(atoms, contact, unit)
  }
}

proof fn contacts_decide_fragments(atoms: [Atom], others: [Atom], unit: Unit) {
  require have_same_contacts(atoms, others, unit)
  claim fragments_of(others, unit) == fragments_of(atoms, unit)

  prove every groups: List<Size> {
    cuts_no_bond(groups, others, unit) == cuts_no_bond(groups, atoms, unit)
  }

  indexes = range_list(0, atoms.size)
  prove every at in 0..atoms.size {
    fragment_of(others, at, unit) == fragment_of(atoms, at, unit)
  } by {
    filter_same(
      indexes,
      other => is_joined(others, at, other, unit),
      other => is_joined(atoms, at, other, unit),
    )
  }

  filter_same(
    indexes,
    at => begins_fragment(others, at, unit),
    at => begins_fragment(atoms, at, unit),
  )
  map_same(
    indexes.filter(at => begins_fragment(atoms, at, unit)),
    at => fragment_of(others, at, unit),
    at => fragment_of(atoms, at, unit),
  )
}

proof fn contacts_decide_well_bonded(atoms: [Atom], others: [Atom], unit: Unit) {
  require have_same_elements(atoms, others), have_same_contacts(atoms, others, unit)
  claim shapes.well_bonded_count(others, unit) == shapes.well_bonded_count(atoms, unit)

  prove every at in 0..atoms.size {
    shapes.is_well_bonded(others, at, unit) == shapes.is_well_bonded(atoms, at, unit)
  }
}
