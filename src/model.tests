// Tries random molecules against a plain model of the geometry rules, and in other orientations.
// The model uses floats and square roots, and calls nothing of the program's.
import decimal
import random { Rng }
import ./samples { findings_for }

table Kind | symbol: Str | radius: F64 | max_bonds: Int {
  hydrogen | "H"         | 0.31        | 1
  carbon   | "C"         | 0.76        | 4
  oxygen   | "O"         | 0.66        | 3
  iron     | "Fe"        | 1.32        | 12
}

table Scale | angstroms: F64 {
  angstrom  | 1.0
  bohr      | 0.529177210903
  nm        | 10.0
  pm        | 0.01
}

data Site { kind: Kind, place: [F64; 3], is_ghost: Bool = false }
data Sample { sites: List<Site>, declared: Scale, fewest: Int, most: Int }

fn Site.name(self) -> Text {
  if @is_ghost { "{@kind.symbol}-Bq" } else { @kind.symbol }
}

// Grows a molecule an atom at a time. Most bonds are plausible, and most jobs have the right unit.
fn random_sample(edit rng: Rng) -> Sample {
  real = Scale.all[rng.below(4)]
  var sites: List<Site> = [Site { kind: Kind.all[rng.below(4)], place: [0.0, 0.0, 0.0] }]
  for _ in 0..rng.below(7) {
    parent = sites[rng.below(sites.size)]
    kind = Kind.all[rng.below(4)]
    stretch = if rng.chance(0.85) { 0.9 + 0.2 * rng.float() } else { 2.0 * rng.float() }
    length = stretch * (kind.radius + parent.kind.radius) / real.angstroms
    way = [rng.normal(), rng.normal(), rng.normal()]
    factor = length / distance(way, [0.0, 0.0, 0.0])
    var place = copy parent.place
    for axis in 0..3 { place[axis] += way[axis] * factor }
    sites.push(Site { kind, place })
  }

  declared = if rng.chance(0.6) { real } else { Scale.all[rng.below(4)] }
  most = rng.between(1, if rng.chance(0.8) { 2 } else { 7 })
  Sample { sites, declared, fewest: rng.between(1, most), most }
}

fn distance(a: [F64; 3], b: [F64; 3]) -> F64 {
  ((a[0] - b[0]).powi(2) + (a[1] - b[1]).powi(2) + (a[2] - b[2]).powi(2)).sqrt()
}

// The program's findings, without those about electrons, which have no effect on the others.
fn Sample.findings(self, write: fn([F64; 3]) -> Text) -> List<Text> {
  options = "charge=0 unpaired=0 units={@declared.name} fragments={@fewest}-{@most}"
  atoms = @sites.map(site => "{site.name()} {write(site.place)}").join("\n")
  findings_for(options, atoms).filter(text => not text.contains("electron count"))
}

fn written(place: [F64; 3]) -> Text { place.map(x => x.to_fixed(10)).join(" ") }

// In thousandths of an angstrom.
fn Sample.length(self, at: Int, other: Int, scale: Scale) -> F64 {
  (distance(@sites[other].place, @sites[at].place) * scale.angstroms * 1000.0).round()
}

// The atoms, other than this one, whose distance from it passes the test, in percent of the radii.
fn Sample.around(self, at: Int, scale: Scale, passes: fn(F64) -> Bool) -> List<Int> {
  var found = List<Int>()
  for other, site in @sites {
    radii = ((site.kind.radius + @sites[at].kind.radius) * 1000.0).round()
    if other != at and passes(100.0 * @length(at, other, scale) / radii) { found.push(other) }
  }

  found
}

// Gives each atom the number of the first one in its fragment.
fn Sample.groups(self, scale: Scale) -> List<Int> {
  var group = List.filled_by(@sites.size, at => Int(at))
  for at in 0..@sites.size {
    for other in @around(at, scale, p => p <= 130.0) {
      (low, high) = (min(group[at], group[other]), max(group[at], group[other]))
      group = group.map(label => if label == high { low } else { label })
    }
  }

  group
}

// Each flaw is its kind and the lines that it names. Overlaps are taken an atom at a time.
fn Sample.model_flaws(self, scale: Scale) -> Set<(Text, List<Int>)> {
  var flaws = Set<(Text, List<Int>)>()
  collides = List.filled_by(@sites.size, at => @around(at, scale, p => p < 60.0).size > 0)
  for at, site in @sites {
    bonded = @around(at, scale, p => p <= 130.0)
    if collides[at] {
      flaws.add(("overlap", [at + 3]))
      continue
    }

    for other in @around(at, scale, p => p < 70.0) {
      if at < other and not collides[other] { flaws.add(("short bond", [at + 3, other + 3])) }
    }

    if bonded.size > site.kind.max_bonds {
      flaws.add(("overbonded atom", ([at] + bonded).map(index => index + 3)))
    }
  }

  group = @groups(scale)
  sizes = List.filled_by(group.size, label => group.count(each_label => each_label == label))
  for label, size in sizes {
    ahead = sizes.count(other => other > size) + sizes[..label].count(other => other == size)
    if size == 0 or ahead < @most { continue }
    var members = List<Int>()
    for at, its_label in group {
      if its_label == label { members.push(at + 3) }
    }

    flaws.add(("stray fragment", members))
  }

  flaws
}

// These have no say in whether a unit is suggested.
fn Sample.model_other_findings(self) -> Set<(Text, List<Int>)> {
  var found = Set<(Text, List<Int>)>()
  if Set.of(@groups(@declared)).size < @fewest { found.add(("too few fragments", [])) }
  for at in 0..@sites.size {
    for other in @around(at, @declared, p => p > 130.0) {
      collides = [at, other].any(one => @around(one, @declared, p => p < 60.0).size > 0)
      if at < other and @length(at, other, @declared) < 1200.0 and not collides {
        found.add(("close contact", [at + 3, other + 3]))
      }
    }
  }

  found
}

fn Sample.well_bonded(self, scale: Scale) -> Int {
  var count = 0
  for at, site in @sites {
    bonds = @around(at, scale, p => p <= 130.0).size
    is_crowded = bonds > site.kind.max_bonds or @around(at, scale, p => p < 70.0).size > 0
    if bonds > 0 and not is_crowded { count += 1 }
  }

  count
}

fn Sample.model(self) -> Set<(Text, List<Int>)> {
  flaws = @model_flaws(@declared)
  var fitting = Set<(Text, List<Int>)>()
  for scale in Scale.all {
    is_better = @well_bonded(scale) > 2 * @well_bonded(@declared)
    if is_better and @model_flaws(scale).is_empty() { fitting.add(("units={scale.name}", [])) }
  }

  if flaws.is_empty() or fitting.is_empty() {
    flaws.union(@model_other_findings())
  } else {
    fitting
  }
}

// Puts the program's messages in the model's form.
fn summary(findings: [Text]) -> Set<(Text, List<Int>)> {
  var flaws = Set<(Text, List<Int>)>()
  for text in findings {
    kind = text.split(':').list()[1].trim()
    named = text.split_text("(line ").list()[1..].filter_map(rest => rest.cut(')').0.to_int())
    match kind {
      "overlap" => for line in named { flaws.add((kind, [line])) }
      "unit mix-up" => for scale in Scale.all {
        if text.contains("units={scale.name}") { flaws.add(("units={scale.name}", [])) }
      }
      else => flaws.add((kind, named))
    }
  }

  flaws
}

test "the findings and their lines match the model" {
  var rng = random.new(1), seen = Map<Text, Int>()
  for _ in 0..3000 {
    sample = random_sample(edit rng)
    expected = sample.model()
    expect summary(sample.findings(written)) == expected
    if expected.is_empty() { seen.increment("fine") }
    for flaw in expected { seen.increment(flaw.0) }
  }

  // The six findings, the four suggestions and a fine job have all come up often.
  expect seen.count((_, times) => times >= 20) == 11
}

// The rotation of a whole-number quaternion, times the square of the quaternion's length.
fn rotation(w: Int, x: Int, y: Int, z: Int) -> [[Int; 3]; 3] {
  [
    [w * w + x * x - y * y - z * z, 2 * (x * y - w * z), 2 * (x * z + w * y)],
    [2 * (x * y + w * z), w * w - x * x + y * y - z * z, 2 * (y * z - w * x)],
    [2 * (x * z - w * y), 2 * (y * z + w * x), w * w - x * x - y * y + z * z],
  ]
}

// Rounds a place to a grid that's coarse enough for the matrix to turn it exactly, and moves it.
fn turned_exactly(place: [F64; 3], matrix: [[Int; 3]; 3], scale: Int, shift: Int) -> Text {
  grid = place.map(x => (x * 1e10 / F64(scale)).round().to_int() else panic("a place is small"))
  matrix
    .map(row => {
      decimal.text(row[0] * grid[0] + row[1] * grid[1] + row[2] * grid[2] + shift, 10)
    })
    .join(" ")
}

test "an exact move and rotation changes no word" (
  seed: u32,
  w: u8,
  x: i8,
  y: i8,
  z: i8,
  move: i32,
) {
  var rng = random.new(seed)
  sample = random_sample(edit rng)
  scale = (Int(w) + 1).pow(2) + Int(x).pow(2) + Int(y).pow(2) + Int(z).pow(2)
  still = [[scale, 0, 0], [0, scale, 0], [0, 0, scale]]
  turn = rotation(Int(w) + 1, x, y, z)
  expect sample.findings(place => turned_exactly(place, turn, scale, Int(move) * 123_456_789))
    == sample.findings(place => turned_exactly(place, still, scale, 0))
}

test "making ghosts of any atoms changes only their names in the geometry's findings" {
  var rng = random.new(2), renamed = 0
  for _ in 0..1000 {
    sample = random_sample(edit rng)
    before = sample.findings(written)
    var haunted = copy sample, expected = copy before
    for at, site in sample.sites {
      if rng.chance(0.5) { continue }
      haunted.sites[at].is_ghost = true
      name = "{site.kind.symbol}{at + 1}"
      expected = expected.map(text => text.replace("{name} (line", "{name}-Bq (line"))
    }

    expect haunted.findings(written) == expected
    if expected != before { renamed += 1 }
  }

  expect renamed >= 300
}

test "a length that's exactly at a limit survives a rotation that's rounded to five places" (
  tilt: u16,
  swing: u16,
) {
  length = each(0.371, 0.372, 0.433, 0.434, 0.806, 0.807, 1.199, 1.2)
  options = "charge=0 unpaired=0 fragments={if length < 1.0 { 1 } else { 2 }}"
  (a, b) = (F64(tilt), F64(swing))
  way = [a.sin() * b.cos(), a.sin() * b.sin(), a.cos()]
  first = way.map(part => (a + part * 0.3).to_fixed(5)).join(" ")
  second = way.map(part => (a + part * (0.3 + length)).to_fixed(5)).join(" ")
  expect findings_for(options, "H {first}\nH {second}")
    == findings_for(options, "H 0 0 0\nH 0 0 {length}")
}

// Two of one molecule, each turned at random, with their first atoms up to 4 Å apart.
fn random_dimer(edit rng: Rng, molecule: [Site]) -> Sample {
  var sites = List<Site>()
  for height in [0.0, 4.0 * rng.float()] {
    [w, x, y, z] = [rng.between(1, 99), rng.below(99), rng.below(99) - 49, rng.below(99) - 49]
    scale = F64(w * w + x * x + y * y + z * z)
    for site in molecule {
      var place = [0.0, 0.0, height]
      for axis, row in rotation(w, x, y, z) {
        for from in 0..3 { place[axis] += F64(row[from]) * site.place[from] / scale }
      }

      sites.push(Site { kind: site.kind, place })
    }
  }

  Sample { sites, declared: :angstrom, fewest: 2, most: 2 }
}

// The least distance from an atom of one molecule to an atom of the other.
fn gap_in(dimer: Sample) -> F64 {
  half = dimer.sites.size / 2
  var gap = F64.infinity()
  for one in dimer.sites[..half] {
    for other in dimer.sites[half..] { gap = min(gap, distance(one.place, other.place)) }
  }

  gap
}

const methane: List<Site> = [
  Site { kind: :carbon, place: [0.0, 0.0, 0.0] },
  Site { kind: :hydrogen, place: [0.629, 0.629, 0.629] },
  Site { kind: :hydrogen, place: [0.629, -0.629, -0.629] },
  Site { kind: :hydrogen, place: [-0.629, 0.629, -0.629] },
  Site { kind: :hydrogen, place: [-0.629, -0.629, 0.629] },
]

// Unlike methane's carbon, water's oxygen has room for one more bond.
const water: List<Site> = [
  Site { kind: :oxygen, place: [0.0, 0.0, 0.0] },
  Site { kind: :hydrogen, place: [0.0, 0.757, -0.586] },
  Site { kind: :hydrogen, place: [0.0, -0.757, -0.586] },
]

test "two molecules fail when they're pushed into each other, and pass when they're well apart" {
  molecule = each(methane, water)
  var rng = random.new(1), pushed = 0, apart = 0
  for _ in 0..2000 {
    dimer = random_dimer(edit rng, molecule)
    passes = dimer.findings(written).is_empty()
    if gap_in(dimer) < 1.1995 {
      expect not passes
      pushed += 1
    } else if gap_in(dimer) > 2.0 {
      expect passes
      apart += 1
    }
  }

  expect pushed >= 100 and apart >= 100
}
