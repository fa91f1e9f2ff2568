// Whether the settings that a job asks for are available, and can be used for its molecule.
import ./atoms { Atom }
import ./findings { Finding, Missing, RoutePart, has_error }
import ./jobs { Level, Options }
import ./tables { Setting, Table }

pub spec fn can_run(atoms: [Atom], options: Options, known: Table) -> Bool {
  not lacks_method_or_basis(options, known) and can_use_all(atoms, options, known)
}

pub spec fn lacks_method_or_basis(options: Options, known: Table) -> Bool {
  lacks("method", options, known) or lacks("basis", options, known)
}

// Whether the job is a deck's, and its route, or a side of it, names no setting of a kind that the
// table has.
spec fn lacks(kind: Str, options: Options, known: Table) -> Bool {
  opaque

  options.format is :deck(_)
    and known.names_of(kind).size > 0
    and any level in options.levels { has_none(level, kind) }
}

spec fn has_none(level: [Setting], kind: Str) -> Bool {
  every setting in level { setting.kind != kind }
}

spec fn is_on_no_level(kind: Str, options: Options) -> Bool {
  every level in options.levels { has_none(level, kind) }
}

spec fn can_use_all(atoms: [Atom], options: Options, known: Table) -> Bool {
  every setting: Setting {
    if options.asks_for(setting) { can_use(setting, atoms, options, known) }
  }
}

spec fn can_use(setting: Setting, atoms: [Atom], options: Options, known: Table) -> Bool {
  limits = known.limits(setting) else return false
  (options.unpaired == 0 or not limits.is_closed_shell)
    and every atom in atoms { limits.covers(atom.element) }
}

// Whether the finding is true of one of the job's settings.
pub spec fn has_problem(atoms: [Atom], finding: Finding, options: Options, known: Table) -> Bool {
  match finding {
    :unavailable_setting(line, setting, _) => line == options.settings_line()
      and options.asks_for(setting)
      and known.limits(setting) is none
    :missing_setting(line, found) => line == options.settings_line()
      and (found.kind == "method" or found.kind == "basis")
      and lacks(found.kind, options, known)
      and (found.place == :whole_route) == is_on_no_level(found.kind, options)
    :needs_closed_shell(line, setting) => line == options.settings_line()
      and options.asks_for(setting)
      and options.unpaired > 0
      and known.limits(setting) is some(limits)
      and limits.is_closed_shell
    :uncovered_atoms(setting, labels) => labels.size > 0
      and options.asks_for(setting)
      and known.limits(setting) is some(limits)
      and labels == atoms.filter(atom => not limits.covers(atom.element)).map(atom => atom.label)
    else => false
  }
}

pub fn problems(atoms: [Atom], options: Options, known: Table) -> List<Finding> {
  claim result.is_empty() == can_run(atoms, options, known)
  claim result.is_empty() or has_error(result)
  claim every finding in result { has_problem(atoms, finding, options, known) }

  unusable(atoms, options, known)
    + missing("method", options, known)
    + missing("basis", options, known)
}

fn unusable(atoms: [Atom], options: Options, known: Table) -> List<Finding> {
  claim result.is_empty() == can_use_all(atoms, options, known)
  claim result.is_empty() or has_error(result)
  claim every finding in result { has_problem(atoms, finding, options, known) }

  var found = List<Finding>()
  asked = options.settings()
  for at, setting in asked {
    invariant found.is_empty() == every i in 0..at { can_use(asked[i], atoms, options, known) }

    limits = known.limits(setting) else {
      found.push(
        :unavailable_setting(options.settings_line(), setting, known.names_of(setting.kind))
      )
      continue
    }

    if limits.is_closed_shell and options.unpaired > 0 {
      found.push(:needs_closed_shell(options.settings_line(), setting))
    }

    uncovered = atoms.filter(atom => not limits.covers(atom.element)).map(atom => atom.label)
    if not uncovered.is_empty() { found.push(:uncovered_atoms(setting, uncovered)) }
  }

  found
}

// A route's unknown keywords are ignored, so without this a misspelled one would pass.
fn missing(kind: Str, options: Options, known: Table) -> List<Finding> {
  claim result.is_empty() == not lacks(kind, options, known)
  claim every finding in result {
    finding is :missing_setting(line, found)
      and line == options.settings_line()
      and found.kind == kind
      and (found.place == :whole_route) == is_on_no_level(kind, options)
      and found.alternatives == known.names_of(kind)
  }

  :deck(line) = options.format else return []
  if options.levels.all(level => has_kind(level, kind)) { return [] }
  alternatives = known.names_of(kind)
  if alternatives.is_empty() { return [] }

  is_named = options.levels.any(level => has_kind(level, kind))
  place: RoutePart = if is_named { :one_side } else { :whole_route }
  [:missing_setting(line, Missing { kind, place, alternatives })]
}

fn has_kind(level: Level, kind: Str) -> Bool { level.any(setting => setting.kind == kind) }
