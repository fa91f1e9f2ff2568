// What can't change a job's verdict: moving it, writing it in the other format, and, for its
// geometry, turning its atoms into ghosts. The lemmas behind these claims are in proofs/.
part of checks

spec fn is_same_kind(one: AtomLine, other: AtomLine) -> Bool {
  one.symbol == other.symbol and one.is_ghost() == other.is_ghost()
}

// Whether the second job is the first, with the motion applied to each of its atoms.
pub spec fn is_moved(m: Motion, job: Job, moved: Job) -> Bool {
  moved.options == job.options
    and moved.atoms.size == job.atoms.size
    and every at, atom in job.atoms {
      is_same_kind(moved.atoms[at], atom)
        and points.carries(m, atom.position, moved.atoms[at].position)
    }
}

// Moving or rotating the whole molecule never changes a verdict, or whether a unit is suggested.
pub proof fn motion_keeps_verdict(
  m: Motion,
  job: Job,
  moved: Job,
  known: Table,
  allows_warnings: Bool,
) {
  require points.is_rigid(m), is_moved(m, job, moved)
  claim if check_job(job, known) returns before and check_job(moved, known) returns after {
    passes(after, allows_warnings) == passes(before, allows_warnings)
      and has_suggestion(after) == has_suggestion(before)
  }

  prove knows_all(moved, known) == knows_all(job, known)

  if knows_all(job, known) {
    atoms = known_atoms(job, known)
    others = known_atoms(moved, known)
    motion_keeps_rules(m, atoms, others, job.options, known)
  }
}

// Whether the two jobs have the same atoms, options and settings, whatever their formats and lines.
spec fn says_the_same(one: Job, other: Job) -> Bool {
  have_same_options(one.options, other.options)
    and other.atoms.size == one.atoms.size
    and every at, atom in one.atoms {
      is_same_kind(other.atoms[at], atom) and other.atoms[at].position == atom.position
    }
}

spec fn have_same_options(one: Options, other: Options) -> Bool {
  other == Options { ..one, format: other.format, line: other.line, levels: other.levels }
    and every setting: Setting { other.asks_for(setting) == one.asks_for(setting) }
}

// A deck's job gets its XYZ job's verdict, unless its route, or a side of it, lacks a method or a
// basis. Then it fails.
pub proof fn deck_gets_xyz_verdict(deck: Job, xyz: Job, known: Table, allows_warnings: Bool) {
  require xyz.options.format == :xyz, says_the_same(xyz, deck)
  claim if check_job(xyz, known) returns as_xyz and check_job(deck, known) returns as_deck {
    passes(as_deck, allows_warnings)
      == (passes(as_xyz, allows_warnings)
        and not calculation.lacks_method_or_basis(deck.options, known))
  }

  if knows_all(xyz, known) {
    atoms = known_atoms(xyz, known)
    others = known_atoms(deck, known)
    lines_keep_rules(atoms, others, xyz.options, deck.options, known)
  }
}

// Whether the two jobs differ only in which of their atoms are ghosts.
spec fn differs_in_ghosts(one: Job, other: Job) -> Bool {
  other.options == one.options
    and other.atoms.size == one.atoms.size
    and every at, atom in one.atoms {
      other.atoms[at].symbol == atom.symbol and other.atoms[at].position == atom.position
    }
}

// Turning atoms into ghosts never makes a faulty geometry pass or a good one fail, with or without
// --allow-warnings, and doesn't change whether a unit is suggested.
pub proof fn ghosts_keep_geometry(job: Job, ghosted: Job, known: Table) {
  require differs_in_ghosts(job, ghosted)
  claim if check_job(job, known) returns before and check_job(ghosted, known) returns after {
    has_shape_finding(after) == has_shape_finding(before)
      and has_shape_error(after) == has_shape_error(before)
      and has_suggestion(after) == has_suggestion(before)
  }

  if knows_all(job, known) {
    ghosts_keep_shape(known_atoms(job, known), known_atoms(ghosted, known), job.options)
  }
}
