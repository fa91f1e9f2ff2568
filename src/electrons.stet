// Whether a job's charge and unpaired electrons are possible for its atoms.
import ./atoms { Atom }

pub type Fault = negative_count | too_many_unpaired | odd_remainder

pub fn count(atoms: [Atom], charge: Int) -> i128 {
  claim result == atoms.sum(atom => if atom.is_ghost() { 0 } else { atom.element.number }) - charge

  i128(atoms.sum(atom => if atom.is_ghost() { 0 } else { Int(atom.element.number) })) - charge
}

// A job has just the electrons that it would have with its ghosts deleted.
pub proof fn ghosts_bring_none(atoms: [Atom], charge: Int) {
  claim if count(atoms, charge) returns with_ghosts {
    with_ghosts
      == atoms.filter(atom => not atom.is_ghost()).sum(atom => atom.element.number) - charge
  }
}

pub fn fault(electrons: i128, unpaired: Size) -> Fault? {
  claim (result is none) == (electrons - unpaired >= 0 and (electrons - unpaired) % 2 == 0)

  // A count that some spin-up and spin-down electrons really have is never refused.
  claim every up: u32, down: u32 {
    if electrons == up + down and unpaired == up - down { result is none }
  }

  if electrons < 0 { return :negative_count }
  if electrons < unpaired { return :too_many_unpaired }
  if (electrons - unpaired) % 2 != 0 { return :odd_remainder }
  none
}

expect fault(10, each(0, 2, 10)) is none
expect fault(0, 0) is none  // A bare proton has no electrons.
expect fault(10, each(1, 9)) == :odd_remainder
expect fault(10, each(11, 12)) == :too_many_unpaired
expect fault(each(-1, -2), 0) == :negative_count
