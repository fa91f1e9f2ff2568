// Runs every check on a job.
import ./atoms { Atom, Label, formula }
import ./calculation
import ./electrons
import ./findings { Electrons, Finding, has_error }
import ./geometry
import ./jobs { AtomLine, Job, Options }
import ./mixups
import ./shapes
import ./tables { Table }

// Returns the findings in the order of their lines.
pub fn check_job(job: Job, known: Table) -> List<Finding> {
  // Whether or not warnings are allowed, a job that passes has had all of its atoms checked, and
  // has possible electrons and no collision.
  claim if not has_error(result) { is_safe(known_atoms(job, known), job.options) }
  claim if not has_error(result) { known_atoms(job, known).size == job.atoms.size }

  atoms = known_atoms(job, known)

  // With an atom left out, the molecule's checks would report things that aren't so.
  unknown = unknown_atoms(job, known)
  found = if unknown.is_empty() { check_molecule(atoms, job.options) } else { unknown }
  (found + calculation.problems(atoms, job.options, known)).sorted_by(finding => finding.line())
}

pub fn passes(findings: [Finding], allows_warnings: Bool) -> Bool {
  claim result == if allows_warnings { not has_error(findings) } else { findings.is_empty() }

  findings.all(finding => allows_warnings and finding.severity() == :warning)
}

spec fn has_possible_electrons(atoms: [Atom], options: Options) -> Bool {
  paired = atoms.sum(atom => atom.element.number) - options.charge - options.unpaired
  paired >= 0 and paired % 2 == 0
}

spec fn is_safe(atoms: [Atom], options: Options) -> Bool {
  has_possible_electrons(atoms, options) and not shapes.has_contact(atoms, :overlap, options.unit)
}

spec fn stands_for(atom: Atom, written: AtomLine, known: Table) -> Bool {
  known.element(written.symbol) == atom.element
    and atom.position == written.position
    and atom.label.line == written.line
}

fn known_atoms(job: Job, known: Table) -> List<Atom> {
  claim result.size == job.atoms.count(written => known.element(written.symbol) is not none)
  claim if result.size == job.atoms.size {
    every at, atom in result { stands_for(atom, job.atoms[at], known) }
  }

  var atoms = List<Atom>()
  for index, written in job.atoms {
    invariant if atoms.size == index {
      every at, atom in atoms { stands_for(atom, job.atoms[at], known) }
    }

    element = known.element(written.symbol) else continue
    label = Label { symbol: element.symbol, number: index + 1, line: written.line }
    atoms.push(Atom { label, element, position: written.position })
  }

  atoms
}

fn unknown_atoms(job: Job, known: Table) -> List<Finding> {
  claim if result.is_empty() {
    every written in job.atoms { known.element(written.symbol) is not none }
  }

  claim every finding in result { finding is :unknown_element(_) }

  var found = List<Finding>()
  for index, written in job.atoms {
    if known.element(written.symbol) is not none { continue }
    found.push(:unknown_element(Label {
      symbol: written.symbol,
      number: index + 1,
      line: written.line,
    }))
  }

  found
}

fn check_molecule(atoms: [Atom], options: Options) -> List<Finding> {
  claim if not has_error(result) { is_safe(atoms, options) }

  check_electrons(atoms, options) + check_geometry(atoms, options)
}

// A mix-up stands in for the flaws, since it explains them all.
fn check_geometry(atoms: [Atom], options: Options) -> List<Finding> {
  claim result.is_empty() == shapes.is_sound(atoms, options.unit, options.max_fragments)
  claim has_error(result)
    == (shapes.is_broken(atoms, options.unit, options.max_fragments)
      or shapes.is_mixed_up(atoms, options.unit, options.max_fragments))
  claim result.any(finding => finding is :unit_mixup(_, _))
    == shapes.is_mixed_up(atoms, options.unit, options.max_fragments)

  flaws = geometry.flaws(atoms, options.unit, options.max_fragments)
  if flaws.is_empty() { return [] }

  mixup = mixups.suggest(atoms, options.unit, options.max_fragments) else return flaws
  [:unit_mixup(options.line, mixup)]
}

fn check_electrons(atoms: [Atom], options: Options) -> List<Finding> {
  claim result.is_empty() == has_possible_electrons(atoms, options)
  claim result.is_empty() or has_error(result)

  count = electrons.count(atoms, options.charge)
  fault = electrons.fault(count, options.unpaired) else return []
  [
    :impossible_electrons(Electrons {
      line: options.line,
      formula: formula(atoms),
      charge: options.charge,
      count,
      unpaired: options.unpaired,
      fault,
    }),
  ]
}
