// What each line shows by itself, before it's known what the lines above it are. Pasting loses bold
// type and font sizes, so a heading has to be known by its shape.
import unicode
import ../spoken/figures
import ./continuing
import ./headings { Heading, is_label_title }
import ./leads
import ./pasted { Line }
import ./sentences { starts_in_lower_case }

pub const most_heading_words = 8

// A heading can be longer if it names a point, as in "Point two: …", or has blank lines on both
// sides.
const most_words_when_set_apart = 16

// A sign-off is a last line such as "I beg to propose", which has nothing to head. One like
// "Point 3" is a heading even there.
pub data Shape {
  line: Line,
  has_final_stop: Bool,
  looks_like_heading: Bool,
  says_continued: Bool,
  starts_with_minus: Bool,
  is_sign_off: Bool,
}

pub fn of(lines: [Line]) -> List<Shape> {
  List.filled_by(lines.size, at => {
    (line, text) = (lines[at], lines[at].text[..])
    has_final_stop = line.has_final_stop()
    Shape {
      line,
      has_final_stop,
      looks_like_heading: not has_final_stop and looks_like_heading(lines, at),
      says_continued: says_continued(text),
      starts_with_minus: figures.starts_with_minus(text),
      is_sign_off: at + 1 == lines.size and not Heading(text).is_unmistakable(),
    }
  })
}

// As "cost (cont'd.)" does. But "Bullying continued." is a sentence.
pub fn says_continued(text: Str) -> Bool {
  if continuing.subjects(text).is_empty() { return false }
  is_sentence = text.cut_text(" continued") is (subject, some("." | "!" | "?"))
    and subject.char_list().last() is some(last)
    and unicode.is_letter(last)
  not is_sentence
}

// This is asked only of a line with no final stop.
fn looks_like_heading(lines: [Line], at: Int) -> Bool {
  if runs_on(lines, at) { return false }
  text = lines[at].text
  words = words_of(text)
  if words is [only] and is_label_title(only) { return true }
  if is_worded_as_speech(text, words) { return false }
  has_sentence = holds_a_sentence(sentences.finished(text))
  match leads.of_line(text, words, has_sentence) {
    :remark => false
    :point => is_short(lines, at, words, names_point: true)
    :ordinary => not has_sentence and is_short(lines, at, words, names_point: false)
  }
}

// Whether a line's sentence plainly goes on in the next.
pub fn runs_on(lines: [Line], at: Int) -> Bool {
  lines[at].text.last_bytes(1) is "," | ";"
    or (lines.get(at + 1) is some(below)
      and not below.has_gap_above
      and starts_in_lower_case(below.text))
}

pub fn words_of(text: Str) -> List<Text> {
  lower = text.lower_ascii()
  unicode.split_where(lower, c => c is ' ' | ':').filter(word => word != "").map(word => "{word}")
}

pub fn is_worded_as_speech(text: Str, words: [Text]) -> Bool {
  is_greeting(text.lower_ascii()) or leads_on(words[words.size - 1])
}

fn is_greeting(lower: Str) -> Bool {
  ["good morning", "good afternoon", "good evening", "ladies and", "madam ", "thank you"].any(
    greeting => lower.starts_with(greeting)
  )
}

// A line that ends in one of these words is leading into the next.
fn leads_on(word: Str) -> Bool {
  word is "and" | "are" | "by" | "in" | "is" | "of" | "that" | "the" | "this" | "to" | "example"
    | "points" | "reasons" | "said" | "says"
}

// The stop after a section's number, as in "II. Cost", doesn't make a sentence.
pub fn holds_a_sentence(finished: [Text]) -> Bool {
  finished.any(sentence => sentence.size > "III.".size)
}

// A line that ends in a colon has to be shorter still, since most of those lead into a list.
pub fn is_short(lines: [Line], at: Int, words: [Text], names_point: Bool) -> Bool {
  if names_point { return words.size <= most_words_when_set_apart }
  if lines[at].text.ends_with(":") { return words.size <= 3 and words[0] is not "i" | "we" }
  is_set_apart = lines[at].has_gap_above and (lines.get(at + 1)?.has_gap_above else true)
  words.size <= if is_set_apart { most_words_when_set_apart } else { most_heading_words }
}
