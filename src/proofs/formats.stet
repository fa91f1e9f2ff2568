// Why a job's format doesn't change its verdict: the rules never look at a line.
part of checks

proof fn lines_keep_rules(
  atoms: [Atom],
  others: [Atom],
  xyz: Options,
  deck: Options,
  known: Table,
) {
  require xyz.format == :xyz, have_same_options(xyz, deck), have_same_elements(atoms, others)
  require have_same_ghosts(atoms, others)
  require every at in 0..atoms.size { others[at].position == atoms[at].position }
  claim has_possible_electrons(others, deck) == has_possible_electrons(atoms, xyz)
  claim calculation.can_run(others, deck, known)
    == (calculation.can_run(atoms, xyz, known)
      and not calculation.lacks_method_or_basis(deck, known))
  claim has_passing_shape(others, deck, false) == has_passing_shape(atoms, xyz, false)
  claim has_passing_shape(others, deck, true) == has_passing_shape(atoms, xyz, true)

  prove every unit: Unit { are_judged_alike(atoms, others, unit, xyz.fragments.high) } by {
    contacts_decide(atoms, others, unit, xyz.fragments.high)
  }
}
