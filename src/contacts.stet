// What the distance between two atoms says about them.
import ./atoms { Atom }
import ./units { Length, Unit }

// A short bond is still a bond. An overlap holds two atoms together too, but no molecule has one.
pub type Contact = overlap | short_bond | bond | apart

// Limits on a length, in percent of the usual one. Triple bonds such as N2's are at about 77, the
// shortest between metals at 62, and F2's long bond at 124.
const overlap_below = 60
const short_below = 70
const bond_up_to = 130

pub fn usual_length(a: Atom, b: Atom) -> Length { a.element.radius + b.element.radius }

pub spec fn contact_at(length: Int, radii: Int) -> Contact {
  if 10 * length < 6 * radii { return :overlap }
  if 10 * length < 7 * radii { return :short_bond }
  if 10 * length <= 13 * radii { :bond } else { :apart }
}

pub fn contact(a: Atom, b: Atom, unit: Unit) -> Contact {
  claim every length: Int {
    if units.rounds_to(a.position.squared_distance(b.position), unit, length) {
      result == contact_at(length, a.element.radius + b.element.radius)
    }
  }

  // An atom that was pasted twice always collides with itself, whatever the unit and the table.
  claim if a.position == b.position { result == :overlap }

  squared = a.position.squared_distance(b.position)
  usual = usual_length(a, b)
  if not unit.is_within(squared, usual * bond_up_to / 100) { return :apart }
  if unit.is_within(squared, (usual * overlap_below - 1) / 100) { return :overlap }
  if unit.is_within(squared, (usual * short_below - 1) / 100) { :short_bond } else { :bond }
}

// The indexes of the other atoms that aren't apart from this one.
pub fn neighbors(atoms: [Atom], at: Size, unit: Unit) -> List<Int> {
  require at < atoms.size

  var near = List<Int>()
  for other, atom in atoms {
    if other != at and contact(atoms[at], atom, unit) != :apart { near.push(other) }
  }

  near
}
