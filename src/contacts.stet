// What the distance between two atoms says about them.
import ./atoms { Atom }
import ./points
import ./units { Length, Unit }

// A short bond is still a bond. An overlap holds two atoms together too, but no molecule has one.
// A close contact holds nothing together.
pub type Contact = overlap | short_bond | bond | close_contact | apart

// Limits on a length, in percent of the usual one. Triple bonds such as N2's are at about 77, the
// shortest between metals at 62, and F2's long bond at 124.
const overlap_below = 60
const short_below = 70
const bond_up_to = 130

// Atoms that aren't bonded should be at least this far apart, whatever their radii.
const close_below: Length = 1200

pub fn usual_length(a: Atom, b: Atom) -> Length { a.element.radius + b.element.radius }

pub spec fn contact_at(length: Int, radii: Int) -> Contact {
  if 10 * length < 6 * radii { return :overlap }
  if 10 * length < 7 * radii { return :short_bond }
  if 10 * length <= 13 * radii { return :bond }
  if length < 1200 { :close_contact } else { :apart }
}

// In thousandths of an angstrom.
pub spec fn length_between(a: Atom, b: Atom, unit: Unit) -> Int {
  units.length_of(points.squared_distance(a.position, b.position), unit)
}

pub spec fn contact_of(a: Atom, b: Atom, unit: Unit) -> Contact {
  opaque
  contact_at(length_between(a, b, unit), a.element.radius + b.element.radius)
}

pub proof fn order_is_ignored(a: Atom, b: Atom, unit: Unit) {
  about contact_of(a, b, unit)
  claim contact_of(b, a, unit) == contact_of(a, b, unit)
}

pub fn contact(a: Atom, b: Atom, unit: Unit) -> Contact {
  claim result == contact_of(a, b, unit)

  // An atom that was pasted twice always collides with itself, whatever the unit and the table.
  claim if a.position == b.position { result == :overlap }

  p = a.position
  q = b.position
  usual = usual_length(a, b)
  longest_bond = usual * bond_up_to / 100

  // Nearly every pair is apart, so one comparison settles that.
  reach = max(longest_bond, close_below - 1)
  if not unit.is_within(p, q, reach) { return :apart }
  if unit.is_within(p, q, (usual * overlap_below - 1) / 100) { return :overlap }
  if unit.is_within(p, q, (usual * short_below - 1) / 100) { return :short_bond }
  if longest_bond == reach or unit.is_within(p, q, longest_bond) { :bond } else { :close_contact }
}

// Moving or rotating two atoms together doesn't change their contact.
pub proof fn motion_keeps_contact(
  m: points.Motion,
  a: Atom,
  b: Atom,
  moved_a: Atom,
  moved_b: Atom,
  unit: Unit,
) {
  require points.is_rigid(m), moved_a.element == a.element, moved_b.element == b.element
  require points.carries(m, a.position, moved_a.position)
  require points.carries(m, b.position, moved_b.position)
  claim contact_of(moved_a, moved_b, unit) == contact_of(a, b, unit)

  points.motion_keeps_distance(m, a.position, b.position, moved_a.position, moved_b.position)
}

pub spec fn touches(atoms: [Atom], at: Int, other: Int, unit: Unit) -> Bool {
  0 <= at < atoms.size
    and 0 <= other < atoms.size
    and other != at
    and contact_of(atoms[at], atoms[other], unit) is :overlap | :short_bond | :bond
}

// The indexes of the other atoms that are bonded to this one, or overlap it.
pub spec fn neighbors_of(atoms: [Atom], at: Int, unit: Unit) -> [Int] {
  range_list(0, atoms.size).filter(other => touches(atoms, at, other, unit))
}

// Returns the indexes of an atom's neighbors, and of the earlier atoms in close contact with it.
pub fn surroundings(atoms: [Atom], at: Size, unit: Unit) -> (List<Int>, List<Int>) {
  require at < atoms.size
  claim result.0 == neighbors_of(atoms, at, unit)
  claim every other in result.1 { is_close_before(atoms, at, other, unit) }
  claim every other in 0..at {
    if is_close_before(atoms, at, other, unit) { result.1.has(other) }
  }

  var near = List<Int>(), close = List<Int>()
  for other, atom in atoms {
    if other == at { continue }
    match contact(atoms[at], atom, unit) {
      :overlap | :short_bond | :bond => near.push(other)
      :close_contact => if other < at { close.push(other) }
      :apart => {}
    }
  }

  (near, close)
}

pub spec fn is_close_before(atoms: [Atom], at: Int, other: Int, unit: Unit) -> Bool {
  0 <= other < at < atoms.size and contact_of(atoms[other], atoms[at], unit) == :close_contact
}
