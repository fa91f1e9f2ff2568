// When a job should pass, and what each finding means. Only claims use these. In each, `atoms` are
// those of the job's atoms that the table knows.
import ./atoms { Atom, Label }
import ./calculation
import ./findings { Electrons, Finding }
import ./fragments { fragments_of }
import ./jobs { Job, Options }
import ./shapes
import ./tables { Table }

pub spec fn should_pass(job: Job, atoms: [Atom], known: Table, allows_warnings: Bool) -> Bool {
  knows_all(job, known)
    and has_possible_electrons(atoms, job.options)
    and calculation.can_run(atoms, job.options, known)
    and has_passing_shape(atoms, job.options, allows_warnings)
}

pub spec fn knows_all(job: Job, known: Table) -> Bool {
  every written in job.atoms { known.element(written.symbol) is not none }
}

spec fn electron_count(atoms: [Atom], options: Options) -> Int {
  atoms.sum(atom => if atom.is_ghost() { 0 } else { atom.element.number }) - options.charge
}

pub spec fn has_possible_electrons(atoms: [Atom], options: Options) -> Bool {
  paired = electron_count(atoms, options) - options.unpaired
  paired >= 0 and paired % 2 == 0
}

pub spec fn is_safe(atoms: [Atom], options: Options) -> Bool {
  has_possible_electrons(atoms, options) and not shapes.has_contact(atoms, :overlap, options.unit)
}

pub spec fn has_passing_shape(atoms: [Atom], options: Options, allows_warnings: Bool) -> Bool {
  if fragments_of(atoms, options.unit).size < options.fragments.low { return false }
  if not allows_warnings {
    return shapes.is_sound(atoms, options.unit, options.fragments.high)
      and not shapes.has_contact(atoms, :close_contact, options.unit)
  }

  not shapes.is_broken(atoms, options.unit, options.fragments.high)
    and not is_mixed_up(atoms, options)
}

pub spec fn is_mixed_up(atoms: [Atom], options: Options) -> Bool {
  shapes.is_mixed_up(atoms, options.unit, options.fragments.high)
}

// Whether the finding is so, of the atoms and the lines that it names.
pub spec fn is_true(finding: Finding, job: Job, atoms: [Atom], known: Table) -> Bool {
  opaque

  match finding {
    :unknown_element(label) => is_unknown(label, job, known)
    :unavailable_setting(_, _, _)
      | :missing_setting(_, _)
      | :needs_closed_shell(_, _)
      | :uncovered_atoms(_, _) => calculation.has_problem(atoms, finding, job.options, known)
    else => knows_all(job, known) and is_true_of_molecule(finding, atoms, job.options)
  }
}

pub spec fn is_unknown(label: Label, job: Job, known: Table) -> Bool {
  written = job.atoms.get(label.number - 1) else return false
  known.element(written.symbol) is none
    and label.symbol == written.name()
    and label.line == written.line
}

pub spec fn is_true_of_molecule(finding: Finding, atoms: [Atom], options: Options) -> Bool {
  match finding {
    :impossible_electrons(found) => is_impossible(found, atoms, options)
    :unit_mixup(line, mixup) => line == options.line
      and is_mixed_up(atoms, options)
      and shapes.has_mixup(atoms, mixup, options.unit, options.fragments.high)
    :too_few_fragments(line, count, expected) => line == options.line
      and count == fragments_of(atoms, options.unit).size
      and expected == options.fragments
      and count < expected.low
    :close_contact(_) => shapes.has_close_contact(atoms, finding, options.unit)
    else => shapes.has_flaw(atoms, finding, options.unit, options.fragments)
  }
}

pub spec fn is_impossible(found: Electrons, atoms: [Atom], options: Options) -> Bool {
  not has_possible_electrons(atoms, options)
    and found.line == options.line
    and found.count == electron_count(atoms, options)
    and found.charge == options.charge
    and found.unpaired == options.unpaired
}

// Whether the atom is the one that its label says: the job's atom of that number, on that line.
pub spec fn is_from(atom: Atom, job: Job, known: Table) -> Bool {
  written = job.atoms.get(atom.label.number - 1) else return false
  known.element(written.symbol) == atom.element
    and atom.position == written.position
    and atom.label.symbol == atom.element.symbol
    and atom.label.is_ghost == written.is_ghost()
    and atom.label.line == written.line
}
