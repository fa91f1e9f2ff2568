// Runs every check on a job.
import ./atoms { Atom, Label, formula }
import ./calculation
import ./electrons
import ./findings { Electrons, Finding }
import ./geometry
import ./jobs { Job, Options }
import ./mixups
import ./tables { Table }

// Returns the findings in the order of their lines.
pub fn check_job(job: Job, known: Table) -> List<Finding> {
  var atoms = List<Atom>(), unknown = List<Finding>()
  for index, written in job.atoms {
    label = Label { symbol: written.symbol, number: index + 1, line: written.line }
    if known.element(written.symbol) is some(element) {
      atoms.push(Atom {
        label: Label { ..label, symbol: element.symbol },
        element,
        position: written.position,
      })
    } else {
      unknown.push(:unknown_element(label))
    }
  }

  // With an atom left out, the molecule's checks would report things that aren't so.
  found = if unknown.is_empty() { check_molecule(atoms, job.options) } else { unknown }
  (found + calculation.problems(atoms, job.options, known)).sorted_by(finding => finding.line())
}

pub fn passes(findings: [Finding], allows_warnings: Bool) -> Bool {
  findings.all(finding => allows_warnings and finding.severity() == :warning)
}

fn check_molecule(atoms: [Atom], options: Options) -> List<Finding> {
  check_electrons(atoms, options) + check_geometry(atoms, options)
}

// A mix-up stands in for the flaws, since it explains them all.
fn check_geometry(atoms: [Atom], options: Options) -> List<Finding> {
  flaws = geometry.flaws(atoms, options.unit, options.max_fragments)
  if flaws.is_empty() { return [] }

  mixup = mixups.suggest(atoms, options.unit, options.max_fragments) else return flaws
  [:unit_mixup(options.line, mixup)]
}

fn check_electrons(atoms: [Atom], options: Options) -> List<Finding> {
  count = electrons.count(atoms, options.charge)
  fault = electrons.fault(count, options.unpaired) else return []
  [
    :impossible_electrons(Electrons {
      line: options.line,
      formula: formula(atoms),
      charge: options.charge,
      count,
      unpaired: options.unpaired,
      fault,
    }),
  ]
}
