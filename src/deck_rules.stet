// What it means for a job to have been read from a deck. Only claims use these.
part of decks

// Whether the job's route, charge and atoms are on the lines that it names, counting from 1.
spec fn is_read_from(job: Job, rows: [Str]) -> Bool {
  1 <= job.line <= rows.size
    and content_of(rows[job.line - 1]).starts_with("#")
    and job.options.format is :deck(route_line)
    and route_line == job.line
    and is_molecule_on(rows, job.options.line, job.options.charge, job.options.unpaired, job.atoms)
}

spec fn are_read_from(saved: Checkpoints, rows: [Str]) -> Bool {
  every _, molecule in saved { is_on(molecule, rows) }
}

spec fn is_on(molecule: Molecule, rows: [Str]) -> Bool {
  charged = molecule.charged
  is_molecule_on(rows, charged.line, charged.charge, charged.unpaired, molecule.atoms)
}

spec fn is_molecule_on(
  rows: [Str],
  line: Int,
  charge: Int,
  unpaired: Int,
  atoms: [AtomLine],
) -> Bool {
  opaque

  1 <= line <= rows.size
    and parse_charge(rows[line - 1], line) returns charged
    and charged.charge == charge
    and charged.unpaired == unpaired
    and are_on(atoms, rows)
    and leaves_none_out(atoms, rows, line)
}

spec fn are_on(atoms: [AtomLine], rows: [Str]) -> Bool {
  every atom in atoms {
    1 <= atom.line <= rows.size
      and parse_atom(rows[atom.line - 1], atom.line) returns parsed
      and parsed == atom
  }
}

// Whether each line from the charge line to a blank one is one of the atoms, or only a comment.
spec fn leaves_none_out(atoms: [AtomLine], rows: [Str], charge_line: Size) -> Bool {
  any end in charge_line..rows.size {
    kind_of(rows[end]) == :blank and every index in charge_line..end {
      kind_of(rows[index]) == :comment or has_atom_on(atoms, index + 1)
    }
  }
}

spec fn has_atom_on(atoms: [AtomLine], line: Int) -> Bool {
  any atom in atoms { atom.line == line }
}

// Between a job's route and its charge line is its title, which may say anything.
spec fn accounts_for(job: Job, line: Int) -> Bool {
  has_atom_on(job.atoms, line) or job.line < line <= job.options.line
}

spec fn loses_no_atom(job: Job, rows: [Str], start: Size, end: Size) -> Bool {
  end <= rows.size and every index in start..end {
    if reads_as_atom(rows[index]) { accounts_for(job, index + 1) }
  }
}

// Whether the line is in the job's route or title, or is one of its atoms.
spec fn has_read(job: Job, rows: [Str], line: Int) -> Bool {
  accounts_for(job, line) or is_in_section(rows, job.line, line)
}

// Whether the line is `first`, or follows it with no blank line or --Link1-- between them.
spec fn is_in_section(rows: [Str], first: Int, line: Int) -> Bool {
  1 <= first <= line <= rows.size
    and every index in first..line { kind_of(rows[index]) is :content | :comment }
}

spec fn loses_no_step(job: Job, rows: [Str], start: Size, end: Size) -> Bool {
  end <= rows.size and every index in start..end {
    if content_of(rows[index]).starts_with("#") { has_read(job, rows, index + 1) }
  }
}

// Whether the line can be passed over without losing an atom or a step.
spec fn hides_nothing(row: Str) -> Bool {
  not reads_as_atom(row) and not content_of(row).starts_with("#")
}
