import ./helpers { Pick, jumble }

fn cuts_after(before: Str, struck: List<Int>, after: Str) -> List<Int> {
  Draft { text: before, cuts: Cuts { positions: struck } }.revised(after).cuts.positions
}

test "a cut follows its sentence" {
  expect cuts_after("One. Two. Three.", [0, 2], "New. Three. Two. One.") == [3, 1]
  expect cuts_after("No. Yes. No.", [2], "Well. No. Yes. No.") == [3]
}

test "a cut never lands on another sentence" {
  expect cuts_after("One. Two. Three.", [1], "One. Three.") == []
  expect cuts_after("One. Two. Three.", [1], "One. Two more. Three.") == []
  expect cuts_after("No. Yes. No.", [0], "Yes. No.") == []
}

test "a ruling goes when its section does, and doesn't pass to the next" {
  var marked = Draft { text: "First, cost.\n# Law\nIt is.\n# Jobs\nSo it is." }
  marked.rulings["Cost"] = :section(1)
  expect marked.revised("First, cost.\n# Jobs\nSo it is.").ruling_on("Cost") == :automatic
}

fn marks_of(marked: Draft) -> (List<Int>, List<(Text, Ruling)>) {
  rulings = marked.rulings.map((wording, ruling) => (wording, ruling))
  (marked.cuts.positions.sorted(), rulings.filter(it => it.1 != :automatic).sorted_by(it => it.0))
}

// The model is a page of lines that carry their own marks, so no edit can misplace one.
data Line { id: Int, is_heading: Bool, is_marked: Bool }
type Edit = insert(u8, Bool) | delete(u8) | reword(u8) | move(u8, u8)
type Edits = List<Edit> where it.size <= 6

fn written(lines: [Line]) -> Draft {
  var marked = Draft { text: "Hello." }, section = 0
  marked.rulings["Rejected"] = :no_section
  for at, line in lines {
    if line.is_heading {
      // Without a sentence of its own, it would be joined to a heading straight below it.
      marked.text.add("\n# Topic {line.id}\nNow for topic {line.id}.")
      section += 1
      if line.is_marked { marked.rulings["Promise {line.id}"] = :section(section) }
    } else {
      marked.text.add("\nIt is {line.id}.")
      if line.is_marked { marked.cuts.positions.push(at + 1) }
    }
  }

  marked
}

test "every mark follows its line through any edit, and goes if the line's words do" (
  drawn: List<(Bool, Bool)>,
  edits: Edits,
) {
  var lines =
    List.filled_by(drawn.size, id => Line { id, is_heading: drawn[id].0, is_marked: drawn[id].1 })
  before = written(lines)
  for count, change in edits {
    if lines.is_empty() { break }
    (id, size) = (drawn.size + count, lines.size)
    match change {
      :insert(at, is_heading) =>
        lines.insert(Int(at) % (size + 1), Line { id, is_heading, is_marked: false })
      :delete(at) => _ = lines.remove(Int(at) % size)
      :reword(at) => lines[Int(at) % size] = Line { ..lines[Int(at) % size], id, is_marked: false }
      :move(from, to) => {
        line = lines.remove(Int(from) % size)
        lines.insert(Int(to) % size, line)
      }
    }
  }

  after = written(lines)
  expect marks_of(before.revised(after.text)) == marks_of(after)
}

test "an edit that changes nothing moves no mark, however many twins there are" (
  picks: List<Pick>,
  pick: u8,
) {
  var marked = Draft { text: jumble(picks) + "\nNo." }
  speech = layout.read(marked.text)
  marked.cuts = marked.cuts.toggled(Int(pick) % speech.sentences.size)
  marked.rulings["Cost"] = :section(Int(pick) % speech.sections.size)
  expect marked.revised(marked.text) == marked
}
