// The speech as plain text without its struck sentences and holds, to hand back to the student.
import ../timing/cuts { Cuts }
import ./speech { Setting, Speech }

// Each heading is marked, so that it's still a heading or a subheading if the copy is pasted in
// again.
pub fn write(speech: Speech, cuts: Cuts) -> Text {
  var blocks = List<Text>()
  for position, section in speech.sections {
    is_said = not cuts.covers(section.from, speech.whole(position).to)
    if is_said and section.heading is some(heading) {
      blocks.push("{"#".repeat(section.depth + 1)} {heading.title}")
    }

    blocks.push(body(speech, cuts, position))
  }

  blocks.filter(block => not block.is_empty()).join("\n\n")
}

table space_before(setting: Setting) -> Str {
  :run_on    => " "
  :paragraph => "\n\n"
  :item      => "\n- "
}

fn body(speech: Speech, cuts: Cuts, position: Int) -> Text {
  section = speech.sections[position]
  var text = "", space = " "
  for at in section.from..section.to {
    sentence = speech.sentences[at]

    // If a paragraph's first sentence is struck, the next one starts the paragraph.
    if sentence.setting != :run_on { space = space_before(sentence.setting) }

    // A direction or a hold is only one for as long as it has a line to itself.
    var lines = speech.directions_at(position, at)
    if sentence.is_hold() and not cuts.has(at) { lines.push(sentence.text()) }
    for line in lines {
      text.add(if space == space_before(:paragraph) { space } else { "\n" })
      text.add(line)
      if space != space_before(:item) { space = "\n" }
    }

    if sentence.is_hold() or cuts.has(at) { continue }
    text.add("{space}{sentence.text()}")
    space = " "
  }

  for direction in speech.directions_at(position, section.to) { text.add("\n{direction}") }
  text.trim()
}
