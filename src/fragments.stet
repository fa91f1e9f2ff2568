// Splits a molecule into fragments, each of which is held together by its bonds.
import ./atoms { Atom }
import ./contacts { touches }
import ./units { Unit }

// Whether giving the atoms these group numbers cuts no bond.
pub spec fn cuts_no_bond(groups: [Size], atoms: [Atom], unit: Unit) -> Bool {
  groups.size == atoms.size and every a in 0..atoms.size {
    every b in 0..atoms.size {
      if touches(atoms, a, b, unit) { groups[a] == groups[b] }
    }
  }
}

// Two atoms are joined if there's no way to part them without cutting a bond.
pub spec fn is_joined(atoms: [Atom], a: Int, b: Int, unit: Unit) -> Bool {
  opaque

  0 <= a < atoms.size and 0 <= b < atoms.size and every groups: List<Size> {
    if cuts_no_bond(groups, atoms, unit) { groups[a] == groups[b] }
  }
}

pub spec fn begins_fragment(atoms: [Atom], at: Int, unit: Unit) -> Bool {
  every earlier in 0..at { not is_joined(atoms, earlier, at, unit) }
}

pub spec fn fragment_of(atoms: [Atom], at: Int, unit: Unit) -> [Int] {
  range_list(0, atoms.size).filter(other => is_joined(atoms, at, other, unit))
}

// The indexes of each fragment's atoms, all in the order of the file.
pub spec fn fragments_of(atoms: [Atom], unit: Unit) -> [[Int]] {
  opaque

  range_list(0, atoms.size)
    .filter(at => begins_fragment(atoms, at, unit))
    .map(at => fragment_of(atoms, at, unit))
}

// For each atom, the first of those that it has been joined to so far.
pub type Grouping { firsts: List<Size> }
  claim every at, first in @firsts { first <= at and @firsts[first] == first }

// Whether this has joined the bonds of the atoms before `done`, and nothing that isn't joined.
pub spec fn Grouping.has_visited(self, atoms: [Atom], done: Int, unit: Unit) -> Bool {
  opaque

  @is_justified(atoms, unit) and every a in 0..done {
    every b in 0..atoms.size {
      if touches(atoms, a, b, unit) { @firsts[a] == @firsts[b] }
    }
  }
}

spec fn Grouping.is_justified(self, atoms: [Atom], unit: Unit) -> Bool {
  @firsts.size == atoms.size and every groups: List<Size> {
    if cuts_no_bond(groups, atoms, unit) { @fits_in(groups) }
  }
}

// Whether these groups keep together all that this does.
spec fn Grouping.fits_in(self, groups: [Size]) -> Bool {
  groups.size == @firsts.size and every at, first in @firsts { groups[first] == groups[at] }
}

pub fn Grouping.new(atoms: [Atom]) -> Grouping {
  claim every unit: Unit { result.has_visited(atoms, 0, unit) }

  Grouping { firsts: List.filled_by(atoms.size, at => Size(at)) }
}

// Joins an atom to its neighbors.
pub fn Grouping.visit(edit self, atoms: [Atom], at: Size, near: [Int], unit: Unit) {
  proved require at < atoms.size, @has_visited(atoms, at, unit)
  proved require near == contacts.neighbors_of(atoms, at, unit)
  claim @has_visited(atoms, at + 1, unit)

  for done, other in near {
    invariant (old self).fits_in(@firsts)
    invariant every i in 0..done { @firsts[near[i]] == @firsts[at] }

    @join(at, other)
  }

  prove every b in 0..atoms.size {
    if touches(atoms, at, b, unit) { near.has(b) }
  }
}

// It takes a pass over the atoms, but only when it leaves one fragment fewer.
fn Grouping.join(edit self, a: Size, b: Size) {
  proved require a < @firsts.size, b < @firsts.size
  spec before = old @firsts
  claim @firsts.size == before.size
  claim every at, first in @firsts {
    first
      == if before[at] == max(before[a], before[b]) {
        min(before[a], before[b])
      } else {
        before[at]
      }
  }

  if @firsts[a] == @firsts[b] { return }
  earlier = min(@firsts[a], @firsts[b])
  later = max(@firsts[a], @firsts[b])
  for edit first in @firsts {
    first = if first == later { earlier } else { first }
  }
}

pub fn Grouping.fragments(self) -> List<List<Int>> {
  claim every atoms: List<Atom>, unit: Unit {
    if @has_visited(atoms, atoms.size, unit) { result == fragments_of(atoms, unit) }
  }

  indexes = List.filled_by(@firsts.size, at => Int(at))
  prove indexes == range_list(0, @firsts.size)
  found =
    indexes.filter(at => @firsts[at] == at).map(first => indexes.filter(at => @firsts[at] == first))
  prove found == groups_of(@firsts)
  prove every atoms: List<Atom>, unit: Unit {
    if @has_visited(atoms, atoms.size, unit) { found == fragments_of(atoms, unit) }
  } by {
    groups_are_fragments(self, atoms, unit)
  }

  found
}

spec fn groups_of(firsts: [Size]) -> [[Int]] {
  indexes = range_list(0, firsts.size)
  indexes.filter(at => firsts[at] == at).map(first => indexes.filter(at => firsts[at] == first))
}

proof fn groups_are_fragments(grouping: Grouping, atoms: [Atom], unit: Unit) {
  require grouping.has_visited(atoms, atoms.size, unit)
  claim groups_of(grouping.firsts) == fragments_of(atoms, unit)

  firsts = grouping.firsts
  indexes = range_list(0, atoms.size)
  prove cuts_no_bond(firsts, atoms, unit)
  prove every a in 0..atoms.size {
    every b in 0..atoms.size { is_joined(atoms, a, b, unit) == (firsts[a] == firsts[b]) }
  }

  prove every at in 0..atoms.size { begins_fragment(atoms, at, unit) == (firsts[at] == at) }
  prove indexes.filter(at => firsts[at] == at)
    == indexes.filter(at => begins_fragment(atoms, at, unit))
  prove every first in 0..atoms.size {
    if firsts[first] == first {
      indexes.filter(at => firsts[at] == first) == fragment_of(atoms, first, unit)
    }
  }
}

pub proof fn lone_atom_is_a_fragment(atoms: [Atom], at: Int, unit: Unit) {
  require 0 <= at < atoms.size, 2 <= atoms.size <= Size.max_items()
  claim fragments_of(atoms, unit).size >= 2
    or any other in 0..atoms.size { touches(atoms, at, other, unit) }

  if every other in 0..atoms.size { not touches(atoms, at, other, unit) } {
    indexes = range_list(0, atoms.size)
    groups = indexes.map(other => if other == at { Size(1) } else { Size(0) })
    prove cuts_no_bond(groups, atoms, unit)
    second = max(at, 1)

    // The lone atom can be parted from the rest, so two atoms have nothing earlier joined to them.
    prove begins_fragment(atoms, 0, unit), begins_fragment(atoms, second, unit)
    prove indexes[..1].count(i => begins_fragment(atoms, i, unit)) >= 1
    prove indexes[1..][second - 1] == second
  }
}
