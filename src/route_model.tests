// Writes routes from drawn levels of theory, and keeps its own record of which have a typo.
import random
import ./checks
import ./decks
import ./samples { pick }
import ./tables

data Level { text: Text, has_method: Bool, has_basis: Bool }

fn draw_level(edit rng: random.Rng) -> Level {
  method = pick(edit rng, ["B3LYP", "B3LYP", "CCSD(T)", "PM6", "B3LPY", ""])
  basis = pick(edit rng, ["Gen", "Gen", "6-31G(d,p)", "6-31G(p,d)", ""])
  gap = if method == "" or basis == "" { "" } else { pick(edit rng, ["/", " ", "/ /", "/\n/"]) }
  other = pick(edit rng, ["", "", " Opt ", " IOp(3//33) ", "\nSCF=(PM6//Gen) ", " ! //\n,"])
  Level {
    text: "{method}{gap}{basis}{other}",
    has_method: method is "B3LYP" | "CCSD(T)" | "PM6",
    has_basis: basis is "Gen" | "6-31G(d,p)" or method == "PM6",
  }
}

test "a job passes only if each of its levels has a method and a basis, and says what's missing" {
  methods = "setting method b3lyp\nsetting method ccsd(t)\nsetting method pm6\n"
  bases = "setting basis gen\nsetting basis 6-31g(d,p)\nsetting basis pm6\n"
  known = tables.parse("element H 1 0.31 1\n{each(methods, "")}{each(bases, "")}")
  var rng = random.new(1)
  for round in 0..600 {
    var levels = List<Level>()
    for _ in 0..=round % 3 { levels.push(draw_level(edit rng)) }

    var wanted = List<Text>()
    for (kind, count) in [
      ("method", levels.count(level => level.has_method)),
      ("basis", levels.count(level => level.has_basis)),
    ] {
      offered = known.names_of(kind).join(", ")
      if offered == "" or count == levels.size { continue }
      place = if count == 0 { "the route" } else { "one side of //" }
      wanted.push(
        "2: unavailable setting: {place} has no {kind} from the table, which has {offered}"
      )
    }

    route = levels.map(level => level.text).join(pick(edit rng, ["//", "//", " // ", "\n//"]))
    job = decks.parse("%mem=1GB\n# {route}\n\nHydrogen\n\n0 2\nH 0 0 0\n\n", known)[0]
    found = checks.check_job(job, known)
    expect (route, found.map(finding => "{finding.line()}: {finding.message(job.options.format)}"))
      == (route, wanted)
    expect checks.passes(found, true) == wanted.is_empty()
  }
}
