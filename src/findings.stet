// What can be wrong with a job, and how it's worded.
import ./atoms { Label }
import ./electrons

pub type Finding = unknown_element(Label) | impossible_electrons(Electrons)

pub data Electrons {
  line: Int,
  formula: Text,
  charge: Int,
  count: i128,
  unpaired: Size,
  fault: electrons.Fault,
}

// The line to look at first.
pub fn Finding.line(self) -> Int {
  match self {
    :unknown_element(atom) => atom.line
    :impossible_electrons(found) => found.line
  }
}

pub fn Finding.message(self) -> Text {
  match self {
    :unknown_element(atom) => "atom {atom.number} is '{atom.symbol}', which isn't in the table, "
      + "so the electrons and the geometry weren't checked"
    :impossible_electrons(found) => "impossible electron count: {found.explanation()}"
  }
}

fn Electrons.explanation(self) -> Text {
  noun = if @count == 1 { "electron" } else { "electrons" }
  parity = if @count % 2 == 0 { "even" } else { "odd" }
  "{@formula} with charge {@charge} " + match @fault {
    :negative_count => "would have {@count} {noun}"
    :too_many_unpaired => "has {@count} {noun}, so {@unpaired} can't be unpaired"
    :odd_remainder => "has {@count} {noun}, so unpaired must be {parity}, not {@unpaired}"
  }
}
