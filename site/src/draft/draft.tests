fn cuts_after(before: Str, struck: List<Int>, after: Str) -> List<Int> {
  Draft { text: before, cuts: Cuts { positions: struck } }.revised(after).cuts.positions
}

test "a cut follows its sentence" {
  expect cuts_after("One. Two. Three.", [0, 2], "New. Three. Two. One.") == [3, 1]
  expect cuts_after("No. Yes. No.", [2], "Well. No. Yes. No.") == [3]
}

test "a cut never lands on another sentence" {
  expect cuts_after("One. Two. Three.", [1], "One. Three.") == []
  expect cuts_after("One. Two. Three.", [1], "One. Two more. Three.") == []
  expect cuts_after("No. Yes. No.", [0], "Yes. No.") == []
}
