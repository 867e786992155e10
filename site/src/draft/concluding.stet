// A conclusion repeats the points, and delivers none of them. `is_conclusion` knows one by its
// title, and is what a new caller wants. The rest ask it of a section's neighbors too:
// - `is_in_conclusion` looks at the headings that the section comes under.
// - `only_sums_up` looks at its subheadings as well. No link is found to a section that does.
// - `is_headed_as_conclusion` stands in for that while the opening is being found, since the
//   sections aren't nested until then.
import ../promises/keywords
import ./headings { title_joint }
import ./speech { Speech, is_within }

// The titles that are nothing but a name for a conclusion.
pub const stock_titles: List<Text> = [
  "conclusion", "conclusions", "closing statement", "closing remarks", "concluding remarks",
]

// "Summing up" and "My closing statement" are conclusions, and "Jumping to conclusions" isn't.
pub fn is_conclusion(title: Str) -> Bool {
  has_summing_word(title) or title.split_text(title_joint).any(part => {
    words = keywords.of(part).filter(word => not keywords.is_numeral(word)).join(" ")
    stock_titles.any(name => "{words} ".starts_with("{name} "))
  })
}

// This half of `is_conclusion` is also asked of headings with no text between them, taken together.
// So "## Summary" straight below "Cost" keeps a link from Cost, and "## Closing statement" doesn't.
pub fn has_summing_word(title: Str) -> Bool {
  words = keywords.of(title)
  words is ["closing"]
    or words.any(word => word is "conclusion" | "conclude" | "summary" | "summing")
}

// Whether a section is a conclusion, or lies under one.
pub fn is_in_conclusion(speech: Speech, position: Int) -> Bool {
  require 0 <= position < speech.sections.size
  claim result == any outer, section in speech.sections {
    is_within(speech, position, outer) and is_conclusion(section.title())
  }

  for outer in 0..=position {
    if position <= speech.last_within(outer) and is_conclusion(speech.sections[outer].title()) {
      return true
    }
  }

  false
}

pub fn only_sums_up(speech: Speech, position: Int) -> Bool {
  require 0 <= position < speech.sections.size
  claim result or not is_in_conclusion(speech, position)

  is_in_conclusion(speech, position)
    or has_only_conclusions_below(speech, position)
    or has_summing_word(speech.stacked_title(position))
}

pub fn is_headed_as_conclusion(speech: Speech, position: Int) -> Bool {
  is_conclusion(speech.sections[position].title())
    or has_summing_word(speech.stacked_title(position))
}

// An unwritten argument may have a conclusion as a subheading, and that's no text of its own.
fn has_only_conclusions_below(speech: Speech, position: Int) -> Bool {
  if speech.has_text(speech.sections[position]) { return false }
  var has_text = false
  for at in position + 1..=speech.last_within(position) {
    if not speech.has_text(speech.sections[at]) { continue }
    if not is_in_conclusion(speech, at) { return false }
    has_text = true
  }

  has_text
}
