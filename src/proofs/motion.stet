// Why a motion keeps the verdict: it keeps each pair's contact, and the rules use positions for
// nothing else.
part of checks

proof fn motion_keeps_rules(
  m: Motion,
  atoms: [Atom],
  moved: [Atom],
  options: Options,
  known: Table,
) {
  require points.is_rigid(m), have_same_elements(atoms, moved), have_same_ghosts(atoms, moved)
  require every at in 0..atoms.size { points.carries(m, atoms[at].position, moved[at].position) }
  claim has_possible_electrons(moved, options) == has_possible_electrons(atoms, options)
  claim calculation.can_run(moved, options, known) == calculation.can_run(atoms, options, known)
  claim rules.is_mixed_up(moved, options) == rules.is_mixed_up(atoms, options)
  claim has_passing_shape(moved, options, false) == has_passing_shape(atoms, options, false)
  claim has_passing_shape(moved, options, true) == has_passing_shape(atoms, options, true)

  prove every unit: Unit { are_judged_alike(atoms, moved, unit, options.fragments.high) } by {
    motion_keeps_contacts(m, atoms, moved, unit)
    contacts_decide(atoms, moved, unit, options.fragments.high)
  }
}

proof fn motion_keeps_contacts(m: Motion, atoms: [Atom], moved: [Atom], unit: Unit) {
  require points.is_rigid(m), have_same_elements(atoms, moved)
  require every at in 0..atoms.size { points.carries(m, atoms[at].position, moved[at].position) }
  claim have_same_contacts(atoms, moved, unit)

  prove every a in 0..atoms.size {
    every b in 0..atoms.size {
      contact_of(moved[a], moved[b], unit) == contact_of(atoms[a], atoms[b], unit)
    }
  } by {
    contacts.motion_keeps_contact(m, atoms[a], atoms[b], moved[a], moved[b], unit)
  }
}
