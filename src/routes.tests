import ./decks
import ./samples

fn route_of(text: Str) -> Route {
  rows = text.lines()
  route = parse(rows, List.filled_by(rows.size, at => at + 1), tables.parse(samples.gaussian_table))
  if route.mistake is some(found) { fail found }
  route
}

// What a job with this route asks for, whatever the side.
fn settings_of(text: Str) -> Text {
  job = decks.parse("{text}\n\nTitle\n\n0 2\nH 0 0 0\n\n", tables.parse(samples.gaussian_table))[0]
  job.options.settings().map(setting => "{setting}").join(" ")
}

test "spaces, commas, slashes and new lines separate keywords, except inside parentheses" {
  gap = each(" ", "\t", ",", "/", " , ", "\n", " ! gen\n")
  expect settings_of("#{each("", " ", "P ")}CCSD(T){gap}6-31G(d,p)")
    == "method=ccsd(t) basis=6-31g(d,p)"
  expect settings_of("# opt=(a{gap}rhf{gap}b(c){gap}pm6{gap}d) gen") == "basis=gen"
}

test "only a setting's whole name asks for it" {
  expect settings_of("# ub3lyp ccsd 6-31g(d) gen=read rhf(a) method=pm6") == ""
}

test "a name asks for each of its kinds, once" {
  expect settings_of("# pm6 rhf PM6") == "method=pm6 basis=pm6 method=rhf"
}

fn sides_of(text: Str) -> Text { "{route_of(text).levels}" }

test "two slashes in a row divide the route, and a setting may be on both sides" {
  expect sides_of("# rhf/gen{each("//", "///", "\n// ")}b3lyp/gen")
    == "[[method=rhf, basis=gen], [method=b3lyp, basis=gen]]"
  expect settings_of("# rhf/gen//b3lyp/gen") == "method=rhf basis=gen method=b3lyp"
  expect sides_of("#//rhf////gen//") == "[[], [method=rhf], [], [basis=gen], []]"
  expect sides_of("# rhf{each("/ /", "/,/", "/\n/", " a(//)/")}gen") == "[[method=rhf, basis=gen]]"
}

test "parentheses have to match" {
  expect route_of(each("# pm6\nopt(tight\nrhf", "# pm6\nopt) (rhf", "# opt(a\nb))")) fails Mistake {
    line: 2,
    message: "the route's parentheses don't match",
  }
}

test "a parenthesis that's left open is on its keyword's first line, unless one was never opened" {
  expect route_of("# pm6\nopt(a\n)(b") fails Mistake { line: 2, .. }
  expect route_of("# pm6\nopt(a\n))(b") fails Mistake { line: 3, .. }
}

test "lengths are angstroms, unless Units has AU or Bohr" {
  option = each("AU", "bohr")
  form = each("Units=_", "UNITS(_)", "Units=(_,Deg)", "Units( Deg\n_ )", "Units=_ Units=Deg")
  expect route_of("#{form.replace("_", option)}").unit == :bohr
  expect route_of(
    "# {each("", "Units=Ang", "Units=nm", "Units=Deg,AU", "Unit=AU", "UnitsAU")}"
  ).unit == :angstrom
}

test "Units needs an option" {
  expect route_of(
    "# pm6\n{each("Units", "units = au", "Units= AU", "Units (AU)", "Units=( )")}"
  ) fails Mistake { line: 2, message: "Units needs an option, as in Units=AU" }
}

test "Geom says where the atoms come from" {
  expect route_of("# {each("Geom=Check", "geom(checkpoint)", "Geom=(Step=2,Check)")}").geometry
    == :check
  expect route_of("# Geom={each("AllCheck", "AllCheckpoint", "(AllCheck,Check)")}").geometry
    == :all_check
  expect route_of("# {each("Geom", "Geom=Connectivity", "Guess=Check", "Check")}").geometry
    == :listed
}
