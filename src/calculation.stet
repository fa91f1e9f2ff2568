// Whether the settings that a job asks for are available, and can be used for its molecule.
import ./atoms { Atom }
import ./findings { Finding, has_error }
import ./jobs { Options }
import ./tables { Setting, Table }

pub spec fn can_run(atoms: [Atom], options: Options, known: Table) -> Bool {
  every setting in options.settings { can_use(setting, atoms, options, known) }
}

spec fn can_use(setting: Setting, atoms: [Atom], options: Options, known: Table) -> Bool {
  limits = known.limits(setting) else return false
  (options.unpaired == 0 or not limits.is_closed_shell)
    and every atom in atoms { limits.covers(atom.element) }
}

// Whether the finding is true of one of the job's settings.
pub spec fn has_problem(atoms: [Atom], finding: Finding, options: Options, known: Table) -> Bool {
  match finding {
    :unavailable_setting(line, setting, _) => line == options.settings_line()
      and options.settings.has(setting)
      and known.limits(setting) is none
    :needs_closed_shell(line, setting) => line == options.settings_line()
      and options.settings.has(setting)
      and options.unpaired > 0
      and known.limits(setting) is some(limits)
      and limits.is_closed_shell
    :uncovered_atoms(setting, labels) => labels.size > 0
      and options.settings.has(setting)
      and known.limits(setting) is some(limits)
      and labels == atoms.filter(atom => not limits.covers(atom.element)).map(atom => atom.label)
    else => false
  }
}

pub fn problems(atoms: [Atom], options: Options, known: Table) -> List<Finding> {
  claim result.is_empty() == can_run(atoms, options, known)
  claim result.is_empty() or has_error(result)
  claim every finding in result { has_problem(atoms, finding, options, known) }

  var found = List<Finding>()
  for setting in options.settings {
    limits = known.limits(setting) else {
      found.push(
        :unavailable_setting(options.settings_line(), setting, known.names_of(setting.kind))
      )
      continue
    }

    if limits.is_closed_shell and options.unpaired > 0 {
      found.push(:needs_closed_shell(options.settings_line(), setting))
    }

    uncovered = atoms.filter(atom => not limits.covers(atom.element)).map(atom => atom.label)
    if not uncovered.is_empty() { found.push(:uncovered_atoms(setting, uncovered)) }
  }

  found
}
