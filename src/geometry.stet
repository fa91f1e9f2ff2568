// Finds what's wrong with a molecule's shape, when its coordinates are read in a given unit.
import graph
import ./atoms { Atom, Label }
import ./contacts { contact }
import ./findings { Finding, Overbonded, Pair, Stray }
import ./units { Unit }

// Every pair is compared, but bonds are kept for only one atom at a time, since a geometry that's
// far too small bonds everything to everything.
pub fn flaws(atoms: [Atom], unit: Unit, max_fragments: Size) -> List<Finding> {
  var found = List<Finding>(), is_overlapping = List.filled(atoms.size, false)
  var joined = graph.UnionFind.new()
  for at, atom in atoms {
    near = contacts.neighbors(atoms, at, unit)
    for other in near { _ = joined.union(at, other) }

    // Each colliding atom is named, but not each of its pairs, and its bonds aren't judged.
    if near.first_where(other => contact(atom, atoms[other], unit) == :overlap) is some(other) {
      if not is_overlapping[at] { found.push(:overlap(pair(atoms, at, other, unit))) }
      is_overlapping[at] = true
      is_overlapping[other] = true
      continue
    }

    for other in near {
      is_short = contact(atom, atoms[other], unit) == :short_bond
      if is_short and other < at and not is_overlapping[other] {
        found.push(:short_bond(pair(atoms, at, other, unit)))
      }
    }

    max_bonds = atom.element.max_bonds
    if near.size > max_bonds {
      neighbors = labels(atoms, near)
      found.push(:overbonded(Overbonded { atom: atom.label, neighbors, max_bonds }))
    }
  }

  found + strays(atoms, joined, max_fragments)
}

// The largest fragments are taken to be the intended ones. A tie goes to the earlier in the file,
// and never by position.
fn strays(atoms: [Atom], joined: graph.UnionFind, max_fragments: Size) -> List<Finding> {
  var members = Map<Int, List<Int>>()
  for at, root in joined.labels(atoms.size) { members.get_or_insert(root, []).push(at) }
  fragments = members.values().sorted_by(fragment => -fragment.size)
  if fragments.size <= max_fragments { return [] }

  fragments[max_fragments..].map(fragment => Finding.stray_fragment(Stray {
    atoms: labels(atoms, fragment),
    fragment_count: fragments.size,
    max_fragments,
  }))
}

fn labels(atoms: [Atom], indexes: [Int]) -> List<Label> { indexes.map(at => atoms[at].label) }

// Describes two atoms that are near each other, with the earlier one first.
fn pair(atoms: [Atom], one: Int, other: Int, unit: Unit) -> Pair {
  first = atoms[min(one, other)]
  second = atoms[max(one, other)]
  Pair {
    first: first.label,
    second: second.label,
    length: unit.length(first.position.squared_distance(second.position)),
    usual: contacts.usual_length(first, second),
  }
}
