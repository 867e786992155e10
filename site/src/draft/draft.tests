import ./helpers { Pick, jumble }

fn cuts_after(before: Str, struck: List<Int>, after: Str) -> List<Int> {
  Draft { text: before, cuts: Cuts { positions: struck } }.revised(after).cuts.positions
}

test "a cut follows its sentence" {
  expect cuts_after("One. Two. Three.", [0, 2], "New. Three. Two. One.") == [3, 1]
  expect cuts_after("No. Yes. No.", [2], "Well. No. Yes. No.") == [3]
}

test "a cut never lands on another sentence" {
  expect cuts_after("One. Two. Three.", [1], "One. Three.") == []
  expect cuts_after("One. Two. Three.", [1], "One. Two more. Three.") == []
  expect cuts_after("No. Yes. No.", [0], "Yes. No.") == []
}

test "a ruling goes when its section does, and doesn't pass to the next" {
  var marked = Draft { text: "First, cost.\n# Law\nIt is.\n# Jobs\nSo it is." }
  marked.rulings["Cost"] = :section(1)
  expect marked.revised("First, cost.\n# Jobs\nSo it is.").ruling_on("Cost") == :automatic
}

fn marks_of(marked: Draft) -> (List<Int>, List<(Text, Ruling)>) {
  rulings = marked.rulings.map((wording, ruling) => (wording, ruling))
  (marked.cuts.positions.sorted(), rulings.filter(it => it.1 != :automatic).sorted_by(it => it.0))
}

// The model is a page of lines that carry their own marks, so no edit can misplace one.
data Line { id: Int, is_heading: Bool, is_marked: Bool }
type Edit = insert(u8, Bool) | delete(u8) | reword(u8) | move(u8, u8)
type Edits = List<Edit> where it.size <= 6

fn written(lines: [Line]) -> Draft {
  var marked = Draft { text: "Hello." }, section = 0
  marked.rulings["Rejected"] = :no_section
  for at, line in lines {
    if line.is_heading {
      // Without a sentence of its own, it would be joined to a heading straight below it.
      marked.text.add("\n# Topic {line.id}\nNow for topic {line.id}.")
      section += 1
      if line.is_marked { marked.rulings["Promise {line.id}"] = :section(section) }
    } else {
      marked.text.add("\nIt is {line.id}.")
      if line.is_marked { marked.cuts.positions.push(at + 1) }
    }
  }

  marked
}

test "every mark follows its line through any edit, and goes if the line's words do" (
  drawn: List<(Bool, Bool)>,
  edits: Edits,
) {
  var lines =
    List.filled_by(drawn.size, id => Line { id, is_heading: drawn[id].0, is_marked: drawn[id].1 })
  before = written(lines)
  for count, change in edits {
    if lines.is_empty() { break }
    (id, size) = (drawn.size + count, lines.size)
    match change {
      :insert(at, is_heading) =>
        lines.insert(Int(at) % (size + 1), Line { id, is_heading, is_marked: false })
      :delete(at) => _ = lines.remove(Int(at) % size)
      :reword(at) => lines[Int(at) % size] = Line { ..lines[Int(at) % size], id, is_marked: false }
      :move(from, to) => {
        line = lines.remove(Int(from) % size)
        lines.insert(Int(to) % size, line)
      }
    }
  }

  after = written(lines)
  expect marks_of(before.revised(after.text)) == marks_of(after)
}

test "an edit that changes nothing moves no mark, however many twins there are" (
  picks: List<Pick>,
  pick: u8,
) {
  var marked = Draft { text: jumble(picks) + "\nNo." }
  speech = layout.read(marked.text)
  marked.cuts = marked.cuts.toggled(Int(pick) % speech.sentences.size)
  marked.rulings["Cost"] = :section(Int(pick) % speech.sections.size)
  expect marked.revised(marked.text) == marked
}

test "marks stay with their own argument when two that are worded alike change places" {
  (cost, law) = ("\n# Cost\n## Evidence\nThat is wrong.", "\n# Law\n## Evidence\nThat is wrong.")
  var marked = Draft { text: "First, money.{cost}{law}", cuts: Cuts { positions: [1] } }
  marked.rulings["Money"] = :section(2)
  swapped = marked.revised("First, money.{law}{cost}")
  expect (swapped.cuts.positions, swapped.ruling_on("Money")) == ([2], :section(4))
}

test "a link tells two main headings with the same words apart by their first sentences" {
  (cost, law) = ("\n# Rebuttal\nIt is cheap.", "\n# Rebuttal\nIt is legal.")
  var marked = Draft { text: "First, money.{cost}{law}" }
  marked.rulings["Money"] = :section(1)
  expect marked.revised("First, money.{law}{cost}").ruling_on("Money") == :section(2)
  expect marked.revised("First, money.{law}").ruling_on("Money") == :automatic
}

test "twins that a new heading parts keep their order" {
  expect cuts_after("No. Yes. No.", [2], "Well. No. Yes.\n# Cost\nNo.") == [3]
}

// These arguments differ only in their headings, so every sentence and subheading has twins.
data Marks { is_claim_struck: Bool, is_evidence_struck: Bool, is_evidence_linked: Bool }
data Argument { id: Int, topic: Int, marks: Marks }
type Rework = add(u8) | drop(u8) | rename(u8) | swap(u8, u8)
type Reworks = List<Rework> where it.size <= 4
type Case = List<Marks> where 2 <= it.size <= 5

fn argued(arguments: [Argument]) -> Draft {
  var marked = Draft { text: "Hello." }
  for at, argument in arguments {
    marked.text.add("\n# Topic {argument.topic}\nIt is so.\n## Evidence\nIt is so.")
    if argument.marks.is_claim_struck { marked.cuts.positions.push(2 * at + 1) }
    if argument.marks.is_evidence_struck { marked.cuts.positions.push(2 * at + 2) }
    if argument.marks.is_evidence_linked {
      marked.rulings["Promise {argument.id}"] = :section(2 * at + 2)
    }
  }

  marked
}

test "marks on twins stay with their argument through one edit after another" (
  drawn: Case,
  reworks: Reworks,
) {
  var arguments = List.filled_by(drawn.size, id => Argument { id, topic: id, marks: drawn[id] })
  var marked = argued(arguments)
  clean = Marks { is_claim_struck: false, is_evidence_struck: false, is_evidence_linked: false }
  for count, rework in reworks {
    if arguments.is_empty() { break }
    (id, size) = (drawn.size + count, arguments.size)
    match rework {
      :add(at) => arguments.insert(Int(at) % (size + 1), Argument { id, topic: id, marks: clean })
      :drop(at) => _ = arguments.remove(Int(at) % size)
      :rename(at) => arguments[Int(at) % size].topic = id
      :swap(one, other) => arguments.swap(Int(one) % size, Int(other) % size)
    }

    expected = argued(arguments)
    marked = marked.revised(expected.text)
    expect marks_of(marked) == marks_of(expected)
  }
}

test "a cut follows its hold, unless the hold is reworded" {
  expect cuts_after("One.\n[POI]\nTwo.", [1], "[Live 5s]\nOne. Two.\n[POI]") == [3]
  expect cuts_after("One.\n[POI]\nTwo.", [1, 2], "One.\n[POI 5s]\nTwo.") == [2]
}

test "twin headings are told apart by their first sentences, past any hold" {
  (cost, law) = ("\n# Rebuttal\n[POI]\nIt is cheap.", "\n# Rebuttal\n[POI]\nIt is legal.")
  var marked = Draft { text: "First, money.{cost}{law}" }
  marked.rulings["Money"] = :section(1)
  expect marked.revised("First, money.{law}{cost}").ruling_on("Money") == :section(2)
}
