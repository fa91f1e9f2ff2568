// Whether the settings that a job asks for are available, and can be used for its molecule.
import ./atoms { Atom }
import ./findings { Finding }
import ./jobs { Options }
import ./tables { Table }

pub fn problems(atoms: [Atom], options: Options, known: Table) -> List<Finding> {
  var found = List<Finding>()
  for setting in options.settings {
    limits = known.limits(setting) else {
      found.push(:unavailable_setting(options.line, setting, known.names_of(setting.kind)))
      continue
    }

    if limits.is_closed_shell and options.unpaired > 0 {
      found.push(:needs_closed_shell(options.line, setting))
    }

    uncovered = atoms.filter(atom => not limits.covers(atom.element)).map(atom => atom.label)
    if not uncovered.is_empty() { found.push(:uncovered_atoms(setting, uncovered)) }
  }

  found
}
