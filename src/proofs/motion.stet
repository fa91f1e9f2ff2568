// Why a motion keeps the verdict: it keeps each pair's contact, and the rules use positions for
// nothing else.
part of checks

proof fn motion_keeps_rules(
  m: Motion,
  atoms: [Atom],
  moved: [Atom],
  options: Options,
  known: Table,
) {
  require points.is_rigid(m), have_same_elements(atoms, moved), have_same_ghosts(atoms, moved)
  require every at in 0..atoms.size { points.carries(m, atoms[at].position, moved[at].position) }
  claim has_possible_electrons(moved, options) == has_possible_electrons(atoms, options)
  claim calculation.can_run(moved, options, known) == calculation.can_run(atoms, options, known)
  claim rules.is_mixed_up(moved, options) == rules.is_mixed_up(atoms, options)
  claim has_passing_shape(moved, options, false) == has_passing_shape(atoms, options, false)
  claim has_passing_shape(moved, options, true) == has_passing_shape(atoms, options, true)

  prove every unit: Unit { are_judged_alike(atoms, moved, unit, options.fragments.high) } by {
    motion_keeps_contacts(m, atoms, moved, unit)
    contacts_decide(atoms, moved, unit, options.fragments.high)
  }
}

spec fn have_same_elements(atoms: [Atom], moved: [Atom]) -> Bool {
  moved.size == atoms.size and every at in 0..atoms.size { moved[at].element == atoms[at].element }
}

spec fn have_same_ghosts(atoms: [Atom], moved: [Atom]) -> Bool {
  moved.size == atoms.size
    and every at in 0..atoms.size { moved[at].is_ghost() == atoms[at].is_ghost() }
}

spec fn have_same_contacts(atoms: [Atom], moved: [Atom], unit: Unit) -> Bool {
  moved.size == atoms.size and every a in 0..atoms.size {
    every b in 0..atoms.size {
      contact_of(moved[a], moved[b], unit) == contact_of(atoms[a], atoms[b], unit)
    }
  }
}

spec fn are_judged_alike(atoms: [Atom], moved: [Atom], unit: Unit, max_fragments: Int) -> Bool {
  shapes.is_broken(moved, unit, max_fragments) == shapes.is_broken(atoms, unit, max_fragments)
    and shapes.is_sound(moved, unit, max_fragments) == shapes.is_sound(atoms, unit, max_fragments)
    and shapes.fits(moved, unit, max_fragments) == shapes.fits(atoms, unit, max_fragments)
    and shapes.has_contact(moved, :close_contact, unit)
      == shapes.has_contact(atoms, :close_contact, unit)
    and fragments_of(moved, unit).size == fragments_of(atoms, unit).size
    and shapes.well_bonded_count(moved, unit) == shapes.well_bonded_count(atoms, unit)
}

proof fn motion_keeps_contacts(m: Motion, atoms: [Atom], moved: [Atom], unit: Unit) {
  require points.is_rigid(m), have_same_elements(atoms, moved)
  require every at in 0..atoms.size { points.carries(m, atoms[at].position, moved[at].position) }
  claim have_same_contacts(atoms, moved, unit)

  prove every a in 0..atoms.size {
    every b in 0..atoms.size {
      contact_of(moved[a], moved[b], unit) == contact_of(atoms[a], atoms[b], unit)
    }
  } by {
    contacts.motion_keeps_contact(m, atoms[a], atoms[b], moved[a], moved[b], unit)
  }
}

proof fn contacts_decide(atoms: [Atom], moved: [Atom], unit: Unit, max_fragments: Int) {
  require have_same_elements(atoms, moved), have_same_contacts(atoms, moved, unit)
  claim are_judged_alike(atoms, moved, unit, max_fragments)

  contacts_decide_fragments(atoms, moved, unit)
  contacts_decide_well_bonded(atoms, moved, unit)

  prove shapes.has_overbonded(moved, unit) == shapes.has_overbonded(atoms, unit)
  prove every contact: contacts.Contact {
    shapes.has_contact(moved, contact, unit) == shapes.has_contact(atoms, contact, unit)
  }
}

proof fn contacts_decide_fragments(atoms: [Atom], moved: [Atom], unit: Unit) {
  require have_same_contacts(atoms, moved, unit)
  claim fragments_of(moved, unit) == fragments_of(atoms, unit)

  prove every groups: List<Size> {
    cuts_no_bond(groups, moved, unit) == cuts_no_bond(groups, atoms, unit)
  }

  indexes = range_list(0, atoms.size)
  prove every at in 0..atoms.size {
    fragment_of(moved, at, unit) == fragment_of(atoms, at, unit)
  } by {
    filter_same(
      indexes,
      other => is_joined(moved, at, other, unit),
      other => is_joined(atoms, at, other, unit),
    )
  }

  filter_same(
    indexes,
    at => begins_fragment(moved, at, unit),
    at => begins_fragment(atoms, at, unit),
  )
  map_same(
    indexes.filter(at => begins_fragment(atoms, at, unit)),
    at => fragment_of(moved, at, unit),
    at => fragment_of(atoms, at, unit),
  )
}

proof fn contacts_decide_well_bonded(atoms: [Atom], moved: [Atom], unit: Unit) {
  require have_same_elements(atoms, moved), have_same_contacts(atoms, moved, unit)
  claim shapes.well_bonded_count(moved, unit) == shapes.well_bonded_count(atoms, unit)

  prove every at in 0..atoms.size {
    shapes.is_well_bonded(moved, at, unit) == shapes.is_well_bonded(atoms, at, unit)
  }
}
