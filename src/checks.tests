import ./samples { findings_for, water }

test "possible electron counts pass" {
  expect findings_for("charge=0 unpaired={each(0, 2, 10)}", water) == []
  expect findings_for("charge={each(-1, 1)} unpaired=1", water) == []
  expect findings_for("charge=1 unpaired=0", "H 0 0 0") == []
}

test "an impossible electron count is explained" {
  start = "2: impossible electron count: OH2 with charge"
  expect findings_for("charge=0 unpaired=1", water)
    == ["{start} 0 has 10 electrons, so unpaired must be even, not 1"]
  expect findings_for("charge=-1 unpaired=0", water)
    == ["{start} -1 has 11 electrons, so unpaired must be odd, not 0"]
  expect findings_for("charge=9 unpaired=3", water)
    == ["{start} 9 has 1 electron, so 3 can't be unpaired"]
  expect findings_for("charge=12 unpaired=0", water) == ["{start} 12 would have -2 electrons"]
}

test "an extreme charge doesn't overflow" {
  expect findings_for("charge=-9223372036854775808 unpaired=1", water)[0]
    .contains("has 9223372036854775818 electrons")
}

test "every unknown element is named, and nothing is said about the rest" {
  rest = "which isn't in the table, so the electrons and the geometry weren't checked"
  expect findings_for("charge=0 unpaired=1", "Xx 0 0 0\nO 0 0 1\n92 0 0 1")
    == ["3: atom 1 is 'Xx', {rest}", "5: atom 3 is '92', {rest}"]
}
