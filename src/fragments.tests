import random
import ./samples { findings_for, neutral }

// Silicon atoms in a row, 2.35 Å to a place, so that only those in adjacent places are bonded.
fn row(places: [Int]) -> Text { places.map(place => "Si {place * 235}e-2 0 0").join("\n") }

test "a chain is one fragment, in whatever order its atoms are listed" (seed: u32) {
  var places = List.filled_by(12, place => Int(place)), rng = random.new(seed)
  rng.shuffle(edit places)
  expect findings_for(neutral, row(places)) == []
}

test "fragments keep their own atoms when a later atom joins two parts" {
  rest = "and the job has 3 fragments where fragments=1 is expected"
  expect findings_for(neutral, row([12, 0, 10, 20, 3, 2, 11, 1])) == [
    "3: stray fragment: nothing else is bonded to Si1 (line 3), Si3 (line 5), Si7 (line 9), {rest}",
    "6: stray fragment: nothing else is bonded to Si4 (line 6), {rest}",
  ]
}
