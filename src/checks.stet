// Runs every check on a job.
part invariance, proofs/alike, proofs/formats, proofs/ghosts, proofs/motion

import ./atoms { Atom, Label, formula }
import ./calculation
import ./contacts { contact_of }
import ./electrons
import ./findings {
  Electrons, Finding, has_bad_count, has_error, has_shape_error, has_shape_finding, has_suggestion,
}
import ./fragments { begins_fragment, cuts_no_bond, fragment_of, fragments_of, is_joined }
import ./geometry
import ./jobs { AtomLine, Job, Options }
import ./mixups
import ./points { Motion }
import ./rules { has_passing_shape, has_possible_electrons, knows_all, should_pass }
import ./shapes
import ./tables { Setting, Table }
import ./units { Unit }

// Returns the findings in the order of their lines.
pub fn check_job(job: Job, known: Table) -> List<Finding> {
  spec molecule = known_atoms(job, known)
  spec stated = job.options.fragments

  // The verdict, without and with --allow-warnings.
  claim result.is_empty() == should_pass(job, molecule, known, false)
  claim has_error(result) == not should_pass(job, molecule, known, true)

  // Whether or not warnings are allowed, a job that passes has had all of its atoms checked, and
  // has possible electrons and no collision.
  claim if not has_error(result) { rules.is_safe(molecule, job.options) }
  claim if not has_error(result) { molecule.size == job.atoms.size }

  // It also has as many fragments as it states.
  claim if not has_error(result) {
    stated.low <= fragments_of(molecule, job.options.unit).size <= stated.high
  }

  // Unless warnings are allowed, atoms that nearly touch in a job that passes have a proper bond.
  claim if result.is_empty() { shapes.has_room(molecule, job.options.unit) }

  // Every finding is true, so a possible count isn't refused, and a suggested unit fits.
  claim every finding in result { rules.is_true(finding, job, molecule, known) }

  // These two are reported exactly when they apply, unless an element is unknown.
  claim has_bad_count(result)
    == (knows_all(job, known) and not has_possible_electrons(molecule, job.options))
  claim has_suggestion(result)
    == (knows_all(job, known) and rules.is_mixed_up(molecule, job.options))

  // The geometry is judged whatever else is wrong, unless an element is unknown.
  claim has_shape_finding(result)
    == (knows_all(job, known) and not has_passing_shape(molecule, job.options, false))
  claim has_shape_error(result)
    == (knows_all(job, known) and not has_passing_shape(molecule, job.options, true))

  // A chemist who takes the suggestion for a job of one molecule is left with no unbonded atom.
  claim every finding in result {
    if finding is :unit_mixup(_, mixup) and job.options.fragments.high == 1 {
      shapes.has_no_lone_atom(molecule, mixup.suggested)
    }
  }

  atoms = known_atoms(job, known)
  prove every unit: Unit {
    if shapes.fits(atoms, unit, 1) { shapes.has_no_lone_atom(atoms, unit) }
  } by {
    shapes.one_molecule_has_no_lone_atom(atoms, unit)
  }

  // With an atom left out, the molecule's checks would report things that aren't so.
  unknown = unknown_atoms(job, known)
  found = if unknown.is_empty() { check_molecule(atoms, job.options) } else { unknown }
  prove every finding in found { rules.is_true(finding, job, atoms, known) }
  problems = calculation.problems(atoms, job.options, known)
  (found + problems).sorted_by(finding => finding.line())
}

pub fn passes(findings: [Finding], allows_warnings: Bool) -> Bool {
  claim result == if allows_warnings { not has_error(findings) } else { findings.is_empty() }

  findings.all(finding => allows_warnings and finding.severity() == :warning)
}

fn known_atoms(job: Job, known: Table) -> List<Atom> {
  claim result.size == job.atoms.count(written => known.element(written.symbol) is not none)
  claim every atom in result { rules.is_from(atom, job, known) }
  claim if result.size == job.atoms.size {
    every at, atom in result { atom.label.number == at + 1 }
  }

  var atoms = List<Atom>()
  for index, written in job.atoms {
    invariant if atoms.size == index {
      every at, atom in atoms { atom.label.number == at + 1 }
    }

    element = known.element(written.symbol) else continue
    label = Label {
      symbol: element.symbol,
      number: index + 1,
      is_ghost: written.is_ghost(),
      line: written.line,
    }

    atoms.push(Atom { label, element, position: written.position })
  }

  atoms
}

fn unknown_atoms(job: Job, known: Table) -> List<Finding> {
  claim result.is_empty() == knows_all(job, known)
  claim every finding in result {
    finding is :unknown_element(label) and rules.is_unknown(label, job, known)
  }

  var found = List<Finding>()
  for index, written in job.atoms {
    if known.element(written.symbol) is not none { continue }
    found.push(:unknown_element(Label {
      symbol: written.name(),
      number: index + 1,
      line: written.line,
    }))
  }

  found
}

fn check_molecule(atoms: [Atom], options: Options) -> List<Finding> {
  spec is_possible = has_possible_electrons(atoms, options)
  claim result.is_empty() == (is_possible and has_passing_shape(atoms, options, false))
  claim has_error(result) == not (is_possible and has_passing_shape(atoms, options, true))
  claim has_bad_count(result) == not is_possible
  claim has_shape_finding(result) == not has_passing_shape(atoms, options, false)
  claim has_shape_error(result) == not has_passing_shape(atoms, options, true)
  claim has_suggestion(result) == rules.is_mixed_up(atoms, options)
  claim every finding in result { rules.is_true_of_molecule(finding, atoms, options) }

  check_electrons(atoms, options) + check_geometry(atoms, options)
}

// A mix-up stands in for the other findings, since it explains them all.
fn check_geometry(atoms: [Atom], options: Options) -> List<Finding> {
  claim result.is_empty() == has_passing_shape(atoms, options, false)
  claim has_error(result) == not has_passing_shape(atoms, options, true)
  claim has_suggestion(result) == rules.is_mixed_up(atoms, options)
  claim not has_bad_count(result)
  claim has_shape_finding(result) == not result.is_empty()
  claim has_shape_error(result) == has_error(result)
  claim every finding in result { rules.is_true_of_molecule(finding, atoms, options) }

  survey = geometry.survey(atoms, options.unit, options.fragments)
  if not survey.flaws.is_empty()
      and mixups.suggest(atoms, options.unit, options.fragments) is some(mixup) {
    return [:unit_mixup(options.line, mixup)]
  }

  var found = survey.flaws + survey.close_contacts
  if survey.fragment_count < options.fragments.low {
    found.push(:too_few_fragments(options.line, survey.fragment_count, options.fragments))
  }

  found
}

fn check_electrons(atoms: [Atom], options: Options) -> List<Finding> {
  claim result.is_empty() == has_possible_electrons(atoms, options)
  claim every finding in result {
    finding is :impossible_electrons(found) and rules.is_impossible(found, atoms, options)
  }

  count = electrons.count(atoms, options.charge)
  fault = electrons.fault(count, options.unpaired) else return []
  [
    :impossible_electrons(Electrons {
      line: options.line,
      formula: formula(atoms),
      charge: options.charge,
      count,
      unpaired: options.unpaired,
      fault,
    }),
  ]
}
