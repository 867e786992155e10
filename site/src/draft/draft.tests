fn cuts_after(before: Str, struck: List<Int>, after: Str) -> List<Int> {
  Draft { text: before, cuts: Cuts { positions: struck } }.revised(after).cuts.positions
}

test "a cut follows its sentence" {
  expect cuts_after("One. Two. Three.", [0, 2], "New. Three. Two. One.") == [3, 1]
  expect cuts_after("No. Yes. No.", [2], "Well. No. Yes. No.") == [3]
}

test "a cut never lands on another sentence" {
  expect cuts_after("One. Two. Three.", [1], "One. Three.") == []
  expect cuts_after("One. Two. Three.", [1], "One. Two more. Three.") == []
  expect cuts_after("No. Yes. No.", [0], "Yes. No.") == []
}

test "a ruling goes when its section does, and doesn't pass to the next" {
  var marked = Draft { text: "First, cost.\n# Law\nIt is.\n# Jobs\nSo it is." }
  marked.rulings["Cost"] = :section(1)
  expect marked.revised("First, cost.\n# Jobs\nSo it is.").ruling_on("Cost") == :automatic
}
