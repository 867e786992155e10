// The speech as plain text without its struck sentences, to hand back to the student.
import ../timing/cuts { Cuts }
import ./speech { Section, Setting, Speech }

// Each heading is marked, so that it's still one if the copy is pasted in again.
pub fn write(speech: Speech, cuts: Cuts) -> Text {
  speech.sections
    .filter_map(section => {
      if cuts.covers(section.from, section.to) { return none }
      heading = section.heading.map(it => "# {it.title}\n\n") else ""
      "{heading}{body(speech, cuts, section)}"
    })
    .join("\n\n")
}

table space_before(setting: Setting) -> Str {
  :run_on    => " "
  :paragraph => "\n\n"
  :item      => "\n- "
}

fn body(speech: Speech, cuts: Cuts, section: Section) -> Text {
  var text = "", setting = Setting.run_on
  for at in section.from..section.to {
    sentence = speech.sentences[at]

    // If a paragraph's first sentence is struck, the next one starts the paragraph.
    if sentence.setting != :run_on { setting = sentence.setting }
    if cuts.has(at) { continue }
    text.add("{space_before(setting)}{sentence.text()}")
    setting = :run_on
  }

  text.trim()
}
