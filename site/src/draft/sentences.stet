// Finds where the sentences of a paragraph end.
import unicode
import ../spoken/citations

// The spaces between words become single ones, and nothing else changes.
pub fn split(paragraph: Str) -> List<Text> {
  words = citations.words(unicode.words(paragraph).join(" "), c => c == ' ')
  said: List<Text> = words.map(word => citations.removed(word.trim()))
  var sentences = List<Text>(), start = 0
  for at, word in said {
    if said.get(at + 1) is some(next) and not is_boundary(word, next) { continue }
    sentences.push(words[start..at + 1].join("").trim())
    start = at + 1
  }

  sentences
}

pub fn has_final_stop(text: Str) -> Bool {
  said = citations.removed(text)
  var unquoted =
    unicode.trim_where(said, c => is_quote(c) or c == ']' or unicode.is_default_ignorable(c))
  unquoted.next_back() is some('.' | '?' | '!' | '…')
}

pub fn starts_in_lower_case(text: Str) -> Bool {
  var unquoted = without_quotes(text)
  unquoted.next_char() is some(first) and unicode.is_lower(first)
}

fn is_boundary(word: Str, next: Str) -> Bool {
  if not has_final_stop(word) { return false }
  bare = without_quotes(word)
  if is_title(bare) { return false }
  if is_before_numbers(bare) and next[0].is_digit() { return false }
  if is_initials(bare) {
    return is_common_opener(without_quotes(next).trim_suffix(","))
  }

  // A plain full stop ends a sentence even for a student who leaves out capitals.
  is_plain_stop = word.ends_with(".") and not word.ends_with("..")
  is_plain_stop or not starts_in_lower_case(next)
}

fn without_quotes(text: Str) -> Str { unicode.trim_where(text, is_quote) }

fn is_quote(c: Char) -> Bool {
  c is '"' | '\'' | '“' | '”' | '‘' | '’' | '(' | ')' | '*' | '_'
}

fn is_title(word: Str) -> Bool {
  word is "Mr." | "Mrs." | "Ms." | "Dr." | "Prof." | "St." | "Hon." | "v." | "vs." | "e.g." | "i.e."
}

fn is_before_numbers(word: Str) -> Bool {
  word is "No." | "p." | "approx." | "Jan." | "Feb." | "Mar." | "Apr." | "Aug." | "Sep." | "Sept."
    | "Oct." | "Nov." | "Dec."
}

// The stop in "J.", "U.S.", "9a.m." or "etc." may or may not end the sentence as well.
fn is_initials(word: Str) -> Bool {
  stem = word.strip_suffix(".") else return false
  if stem is "etc" | "al" { return true }
  last_part = stem.cut_last('.').1 else stem
  last_part.size == 1 and not last_part[0].is_digit()
}

const common_openers: List<Text> = [
  "A", "And", "But", "Finally", "First", "He", "However", "I", "If", "In", "It", "My", "Our",
  "Second", "She", "So", "That", "The", "There", "These", "They", "Third", "This", "We", "What",
  "Why", "Yet", "You",
]

fn is_common_opener(word: Str) -> Bool {
  common_openers.has(word) or common_openers.has(word.trim_suffix("ly"))
}
