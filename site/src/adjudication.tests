import ./draft/fair_copy
import ./draft/layout
import ./timing/cuts { Cuts }

// At a beat a second, the second sentence takes nine seconds and the others five.
const three_points =
  "First, cost. Next, I will cover law. Third, jobs.\n# Law\nIt is so.\n# Cost\nIt is so. So it is."

fn judged(struck: List<Int>, limit: Limit, text: Str = three_points) -> Adjudication {
  speech = layout.read(text)
  marked = Draft { text, cuts: Cuts { positions: struck } }
  judge(marked, speech, finding.promises(speech), Pace { tenths: 1500 }, limit)
}

test "a point takes the stamp of its own section" {
  form = judged([], 30)
  expect form.points.map(point => point.stamp) == [:cut_short, :heard, :no_section]
  expect form.parts().map(part => (part.start, part.end, part.length))
    == [(0, 19, 19), (19, 24, 5), (24, 34, 10)]
  expect form.parts().map(part => part.points) == [[], [2], [1]]
}

test "striking out a promise withdraws its point, and makes room for another" {
  form = judged([2], 30)
  expect form.points.map(point => point.stamp) == [:heard, :heard, :no_section]
  expect form.standing_points().map(point => point.number) == [1, 2]
}

// An outline is drawn first and then written out, so the test knows where each argument ends.
type Depth = Int where 0 <= it <= 2
data Entry { depth: Depth, has_lead_in: Bool, is_struck: Bool }
type Outline = List<Entry> where 1 <= it.size <= 8

const topics: List<Text> = ["Cost", "Law", "Jobs", "Health", "Sleep", "Roads", "Noise", "Trade"]

// Each of these gives what's written before a heading at each depth.
const styles: List<List<Text>> = [
  ["## ", "### ", "#### "],
  ["", "## ", "#### "],
  ["Contention 1: ", "Subpoint A: ", "## "],
  ["## ", "SUB-POINT 1: ", "### "],
]

// Nothing is more than one step below the entry above it, and only a parent can go without text.
fn tidied(drawn: Outline) -> List<Entry> {
  var entries: List<Entry> = drawn
  entries[0].depth = 0
  for at in 1..entries.size {
    entries[at].depth = min(entries[at].depth, entries[at - 1].depth + 1)
    if entries[at].depth <= entries[at - 1].depth { entries[at - 1].has_lead_in = true }
  }

  entries[entries.size - 1].has_lead_in = true
  entries
}

test "a point goes by all that's under its heading, and by nothing else" (
  drawn: Outline,
  chosen: u8,
) {
  (entries, style) = (tidied(drawn), styles[each(0..styles.size)])
  promised = Int(chosen) % entries.size

  // Each sentence takes five seconds.
  var text = "# Ban cars\nFirst, {topics[promised]}.", struck = List<Int>(), sentence = 1
  var clock = 5, start = 0, end = 0, is_inside = false
  for at, entry in entries {
    is_inside = at == promised or (is_inside and entry.depth > entries[promised].depth)
    if at == promised { start = clock }
    text.add("\n{style[entry.depth]}{topics[at]}")
    if entry.has_lead_in {
      text.add("\nIt is so.")
      if entry.is_struck { struck.push(sentence) } else { clock += 5 }
      sentence += 1
    }

    if is_inside { end = clock }
  }

  stamps = [start, end, end + 1].map(limit => judged(struck, limit, text: text).points[0].stamp)
  if start == end {
    expect stamps == [:nothing_left, :nothing_left, :nothing_left]
  } else {
    expect stamps == [:never_reached, :cut_short, :heard]
    copied = fair_copy.write(layout.read(text), Cuts { positions: struck })
    expect [start, end, end + 1].map(limit => judged([], limit, text: copied).points[0].stamp)
      == stamps
  }

  linked = judged(struck, 60, text: text).parts().filter(part => part.points == [1])
  expect linked.map(part => (part.start, part.end)) == [(start, end)]
}

type Written = List<Bool> where 1 <= it.size <= 5

test "with time to spare, just the arguments that have been written are heard" (
  is_written: Written,
) {
  style = each("# Topic", "## Topic", "Contention 0: Topic", "**Point 0**", "**0. Topic**")
  var text = "I will cover {topics[..is_written.size].join(", ")}."
  for at, has_text in is_written {
    text.add("\n\n{style.replace("0", "{at + 1}").replace("Topic", topics[at])}")
    if has_text { text.add("\nIt is so.") }
  }

  text.add(each("", "\n\nRebuttal\nIt is not.", "\n\nConclusion: Vote for us."))
  expect judged([], 3600, text: text).points.map(point => point.stamp)
    == is_written.map(has_text => if has_text { Stamp.heard } else { Stamp.nothing_left })
}

test "the judge waits for just the points that a standing sentence promises" (picks: List<u8>) {
  opening = ["I will cover cost, law and jobs.", "First, cost.", "Second, law.", "Third, jobs."]
  struck = picks.first_items(4).map(drawn => Int(drawn) % opening.size)
  var said = ""
  for at, sentence in opening {
    if not struck.has(at) { said.add(sentence) }
  }

  form = judged(struck, 60, text: opening.join(" "))
  expect form.standing_points().map(point => point.promise.wording)
    == topics.filter(topic => said.contains(topic.lower_ascii()))
}

test "a hold is no part of what a section is matched by" {
  linked = judged([], 60, text: "First, bus fares.\n# Money\n[POI]\nBus fares rose.").points[0]
  expect linked.link == Link { section: 1, reason: :first_sentence }
  expect judged([], 60, text: "First, bus fares.\n# Money\n[Live: bus fares, 5s]").points[0].link
    is none
}
