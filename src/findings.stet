// What can be wrong with a job, and how it's worded.
import ./atoms { Label }
import ./electrons
import ./jobs { Format, FragmentRange }
import ./tables { Setting }
import ./units { Length, Unit, in_angstroms }

pub type Finding =
  | unknown_element(Label)
  | impossible_electrons(Electrons)
  | overlap(Pair)
  | short_bond(Pair)
  | close_contact(Pair)
  | overbonded(Overbonded)
  | stray_fragment(Stray)
  | too_few_fragments(line: Int, count: Size, expected: FragmentRange)
  | unit_mixup(line: Int, Mixup)
  | unavailable_setting(line: Int, Setting, alternatives: List<Text>)
  | missing_setting(line: Int, Missing)
  | needs_closed_shell(line: Int, Setting)
  | uncovered_atoms(Setting, List<Label>)

pub data Electrons {
  line: Int,
  formula: Text,
  charge: Int,
  count: i128,
  unpaired: Size,
  fault: electrons.Fault,
}

pub data Pair { first: Label, second: Label, length: Length, usual: Length }

pub data Overbonded { atom: Label, neighbors: List<Label>, max_bonds: Size }
pub data Stray { atoms: List<Label>, fragment_count: Size, expected: FragmentRange }

// Has one of the bonds, as an example.
pub data Mixup {
  declared: Unit,
  suggested: Unit,
  first: Label,
  second: Label,
  declared_length: Length,
  suggested_length: Length,
}

// A kind of setting that a deck's route has to name, and doesn't.
pub data Missing { kind: Text, place: RoutePart, alternatives: List<Text> }

pub table RoutePart | subject: Str {
  whole_route       | "the route"
  one_side          | "one side of //"
}

// Some real molecules get a warning, as diborane does for its bridging hydrogens, and H2+ for its
// long bond. A stray fragment is an error, because a job that's meant to have several can say so.
pub type Severity = error | warning

pub fn Finding.severity(self) -> Severity {
  match self {
    :unknown_element(_) | :impossible_electrons(_) => :error
    :overlap(_) | :stray_fragment(_) | :too_few_fragments(_, _, _) | :unit_mixup(_, _) => :error
    :unavailable_setting(_, _, _) | :missing_setting(_, _) => :error
    :needs_closed_shell(_, _) | :uncovered_atoms(_, _) => :error
    :short_bond(_) | :close_contact(_) | :overbonded(_) => :warning
  }
}

pub spec fn has_error(findings: [Finding]) -> Bool {
  any finding in findings { finding.severity() == :error }
}

spec fn is_about_shape(finding: Finding) -> Bool {
  match finding {
    :overlap(_) | :short_bond(_) | :close_contact(_) | :overbonded(_) => true
    :stray_fragment(_) | :too_few_fragments(_, _, _) | :unit_mixup(_, _) => true
    else => false
  }
}

pub spec fn has_shape_finding(findings: [Finding]) -> Bool {
  any finding in findings { is_about_shape(finding) }
}

pub spec fn has_shape_error(findings: [Finding]) -> Bool {
  any finding in findings { is_about_shape(finding) and finding.severity() == :error }
}

pub spec fn has_bad_count(findings: [Finding]) -> Bool {
  any finding in findings { finding is :impossible_electrons(_) }
}

pub spec fn has_suggestion(findings: [Finding]) -> Bool {
  any finding in findings { finding is :unit_mixup(_, _) }
}

// The line to look at first.
pub fn Finding.line(self) -> Int {
  match self {
    :unknown_element(atom) => atom.line
    :impossible_electrons(found) => found.line
    :overlap(pair) | :short_bond(pair) | :close_contact(pair) => pair.first.line
    :overbonded(found) => found.atom.line
    :stray_fragment(stray) => stray.atoms[0].line
    :too_few_fragments(line, _, _) | :unit_mixup(line, _) => line
    :unavailable_setting(line, _, _) | :missing_setting(line, _) | :needs_closed_shell(line, _) =>
      line
    :uncovered_atoms(_, atoms) => atoms[0].line
  }
}

pub fn Finding.message(self, format: Format) -> Text {
  match self {
    :unknown_element(atom) => "atom {atom.number} is '{atom.symbol}', which isn't in the table, "
      + "so the electrons and the geometry weren't checked"
    :impossible_electrons(found) => "impossible electron count: {found.explanation(format)}"
    :overlap(pair) => "overlap: {pair.explanation()}"
    :short_bond(pair) => "short bond: {pair.explanation()}"
    :close_contact(pair) => "close contact: {pair.separation()}, and aren't bonded"
    :overbonded(found) => "overbonded atom: {found.explanation()}"
    :stray_fragment(stray) => "stray fragment: {stray.explanation()}"
    :too_few_fragments(_, count, expected) => "too few fragments: {compare_count(count, expected)}"
    :unit_mixup(_, mixup) => "unit mix-up: {mixup.explanation()}"
    :unavailable_setting(_, setting, others) => {
      offer = if others.is_empty() { "no {setting.kind} settings" } else { others.join(", ") }
      "unavailable setting: {setting} isn't in the table, which has {offer}"
    }
    :missing_setting(_, missing) => "unavailable setting: {missing.explanation()}"
    :needs_closed_shell(_, setting) => match format {
      :xyz => "unavailable setting: {setting} needs unpaired=0"
      :deck(_) => "unavailable setting: {setting} needs multiplicity 1"
    }
    :uncovered_atoms(setting, atoms) =>
      "unavailable setting: {setting} doesn't cover {listed(atoms)}"
  }
}

fn Electrons.explanation(self, format: Format) -> Text {
  noun = if @count == 1 { "electron" } else { "electrons" }
  subject = if @formula.is_empty() { "a job of only ghosts" } else { @formula }
  "{subject} with charge {@charge} " + match @fault {
    :negative_count => "would have {@count} {noun}"
    :too_many_unpaired => "has {@count} {noun}, so {@unpaired} can't be unpaired"
    :odd_remainder => "has {@count} {noun}, so " + match format {
      :xyz => "unpaired must be {parity(@count)}, not {@unpaired}"
      :deck(_) => "the multiplicity must be {parity(@count + 1)}, not {@unpaired + 1}"
    }
  }
}

fn parity(number: i128) -> Str {
  if number % 2 == 0 { "even" } else { "odd" }
}

fn Pair.separation(self) -> Text { "{@first} and {@second} are {in_angstroms(@length)} apart" }

fn Pair.explanation(self) -> Text {
  "{@separation()}, and a bond between them is usually {in_angstroms(@usual)}"
}

fn Overbonded.explanation(self) -> Text {
  "{@atom} has {@neighbors.size.with_noun("bond")} where the table allows {@max_bonds}, "
    + "to {listed(@neighbors)}"
}

fn Stray.explanation(self) -> Text {
  "nothing else is bonded to {listed(@atoms)}, and {compare_count(@fragment_count, @expected)}"
}

fn compare_count(count: Size, expected: FragmentRange) -> Text {
  "the job has {count.with_noun("fragment")} where fragments={expected} is expected"
}

fn Mixup.explanation(self) -> Text {
  "the coordinates are read as {@declared.name}, "
    + "but every bond is plausible with units={@suggested.name}: {@first} and {@second} "
    + "would be {in_angstroms(@suggested_length)} apart, not {in_angstroms(@declared_length)}"
}

fn Missing.explanation(self) -> Text {
  "{@place.subject} has no {@kind} from the table, which has {@alternatives.join(", ")}"
}

fn listed(labels: [Label]) -> Text { labels.map(label => "{label}").join(", ") }
