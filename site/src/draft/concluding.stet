// A conclusion repeats the points, and delivers none of them.
import ../promises/keywords
import ./edition { Edition }
import ./headings { title_joint }
import ./speech { Speech, is_within }

const other_names: List<Text> = [
  "conclusions", "closing statement", "closing remarks", "concluding remarks",
]

// Whether a title is just a name for a conclusion.
pub fn is_name(title: Str, rules: Edition) -> Bool {
  lower = title.lower_ascii()
  lower == "conclusion" or (rules.knows_all_conclusions() and other_names.has(lower))
}

pub fn sums_up(words: [Text]) -> Bool {
  words is ["closing"]
    or words.any(word => word is "conclusion" | "conclude" | "summary" | "summing")
}

// "My closing statement" is one, and "Jumping to conclusions" isn't.
pub fn is_conclusion(title: Str) -> Bool {
  sums_up(keywords.of(title)) or title.split_text(title_joint).any(part => {
    words = keywords.of(part).filter(word => not keywords.is_numeral(word)).join(" ")
    other_names.any(name => "{words} ".starts_with("{name} "))
  })
}

// Whether a section is a conclusion, or lies under one.
pub fn is_in_conclusion(speech: Speech, position: Int) -> Bool {
  require 0 <= position < speech.sections.size
  claim result == any outer, section in speech.sections {
    is_within(speech, position, outer) and is_conclusion(section.title())
  }

  for outer in 0..=position {
    if position <= speech.last_within(outer) and is_conclusion(speech.sections[outer].title()) {
      return true
    }
  }

  false
}

// An unwritten argument may have a conclusion as a subheading, and that's no text of its own.
pub fn has_only_conclusions(speech: Speech, position: Int) -> Bool {
  var has_text = false
  for at in position..=speech.last_within(position) {
    if not speech.has_text(speech.sections[at]) { continue }
    if not is_in_conclusion(speech, at) { return false }
    has_text = true
  }

  has_text
}
