// Why a ghost's geometry is its atom's: the rules for a shape use only elements and positions.
part of checks

proof fn ghosts_keep_shape(atoms: [Atom], ghosted: [Atom], options: Options) {
  require have_same_elements(atoms, ghosted)
  require every at in 0..atoms.size { ghosted[at].position == atoms[at].position }
  claim rules.is_mixed_up(ghosted, options) == rules.is_mixed_up(atoms, options)
  claim has_passing_shape(ghosted, options, false) == has_passing_shape(atoms, options, false)
  claim has_passing_shape(ghosted, options, true) == has_passing_shape(atoms, options, true)

  prove every unit: Unit {
    are_judged_alike(atoms, ghosted, unit, options.fragments.high)
  } by {
    contacts_decide(atoms, ghosted, unit, options.fragments.high)
  }
}
