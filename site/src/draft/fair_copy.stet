// The speech as plain text without its struck sentences, to hand back to the student.
import ../timing/cuts { Cuts }
import ./speech { Section, Setting, Speech }

// Each heading is marked, so that it's still a heading or a subheading if the copy is pasted in
// again.
pub fn write(speech: Speech, cuts: Cuts) -> Text {
  var blocks = List<Text>()
  for position, section in speech.sections {
    is_said = not cuts.covers(section.from, speech.whole(position).to)
    if is_said and section.heading is some(heading) {
      blocks.push("{"#".repeat(section.depth + 1)} {heading.title}")
    }

    blocks.push(body(speech, cuts, section))
  }

  blocks.filter(block => not block.is_empty()).join("\n\n")
}

table space_before(setting: Setting) -> Str {
  :run_on    => " "
  :paragraph => "\n\n"
  :item      => "\n- "
}

fn body(speech: Speech, cuts: Cuts, section: Section) -> Text {
  var text = "", setting = Setting.run_on
  for at in section.from..section.to {
    sentence = speech.sentences[at]

    // If a paragraph's first sentence is struck, the next one starts the paragraph.
    if sentence.setting != :run_on { setting = sentence.setting }
    if cuts.has(at) { continue }
    text.add("{space_before(setting)}{sentence.text()}")
    setting = :run_on
  }

  text.trim()
}
