// Finds where the sentences of a paragraph end.
import unicode
import ../spoken/citations
import ../spoken/thousands

// A word as it's written, with the space after it, and as it's said.
pub data Word { written: Text, said: Text }

// The spaces between words become single ones, except among digits, and nothing else changes.
pub fn split(paragraph: Str) -> List<Text> {
  words = citations
    .words(with_tidy_gaps(paragraph), c => c == ' ')
    .map(word => Word { written: word, said: citations.removed(word.trim()) })
  cut_at_stops(words, has_final_stop)
}

// Just the sentences that end in a stop.
pub fn finished(paragraph: Str) -> List<Text> {
  if not has_any_stop(paragraph) { return [] }
  split(paragraph).filter(sentence => has_final_stop(sentence))
}

pub fn cut_at_stops(words: [Word], has_stop: fn(Str) -> Bool) -> List<Text> {
  var sentences = List<Text>(), start = 0
  for at, word in words {
    is_end =
      at + 1 == words.size or (has_stop(word.said) and is_boundary(word.said, words[at + 1].said))
    if not is_end { continue }
    sentences.push(words[start..at + 1].map(it => it.written).join("").trim())
    start = at + 1
  }

  sentences
}

fn with_tidy_gaps(paragraph: Str) -> Text {
  var tidy = "", rest = paragraph
  for word in unicode.words(paragraph) {
    (gap, _) = rest.cut_text(word)
    if not tidy.is_empty() { tidy.add(thousands.tidy_gap(tidy, gap, word)) }
    tidy.add(word)
    rest = rest[gap.size + word.size..]
  }

  tidy
}

pub fn has_final_stop(text: Str) -> Bool {
  if not has_any_stop(text) { return false }
  said = citations.removed(text)
  ends_in_stop(
    unicode.trim_where(said, c => is_quote(c) or c == ']' or unicode.is_default_ignorable(c))
  )
}

pub fn ends_in_stop(text: Str) -> Bool {
  var rest = text
  rest.next_back() is some(last) and is_stop(last)
}

fn is_stop(c: Char) -> Bool { c is '.' | '?' | '!' | '…' }

// Most words and short lines have none, and this is a quick way to pass over them.
pub fn has_any_stop(text: Str) -> Bool {
  unicode.split_prefix_where(text, c => not is_stop(c)).1 != ""
}

pub fn starts_in_lower_case(text: Str) -> Bool {
  var unquoted = without_quotes(text)
  unquoted.next_char() is some(first) and unicode.is_lower(first)
}

// Whether the stop that a word ends in is the end of its sentence.
fn is_boundary(word: Str, next: Str) -> Bool {
  bare = without_quotes(word)
  if is_title(bare) { return false }
  if is_before_numbers(bare) and next[0].is_digit() { return false }
  if is_initials(bare) {
    return is_common_opener(without_quotes(next).trim_suffix(","))
  }

  // A plain full stop ends a sentence even for a student who leaves out capitals.
  is_plain_stop = word.ends_with(".") and not word.ends_with("..")
  is_plain_stop or not starts_in_lower_case(next)
}

pub fn without_quotes(text: Str) -> Str { unicode.trim_where(text, is_quote) }

fn is_quote(c: Char) -> Bool {
  c is '"' | '\'' | '“' | '”' | '‘' | '’' | '(' | ')' | '*' | '_'
}

fn is_title(word: Str) -> Bool {
  word is "Mr." | "Mrs." | "Ms." | "Dr." | "Prof." | "St." | "Hon." | "v." | "vs." | "e.g." | "i.e."
}

fn is_before_numbers(word: Str) -> Bool {
  word is "No." | "p." | "approx." | "Jan." | "Feb." | "Mar." | "Apr." | "Aug." | "Sep." | "Sept."
    | "Oct." | "Nov." | "Dec."
}

// The stop in "J.", "U.S.", "9a.m." or "etc." may or may not end the sentence as well.
fn is_initials(word: Str) -> Bool {
  stem = word.strip_suffix(".") else return false
  if stem is "etc" | "al" { return true }
  last_part = stem.cut_last('.').1 else stem
  last_part.size == 1 and not last_part[0].is_digit()
}

const common_openers: List<Text> = [
  "A", "And", "But", "Finally", "First", "He", "However", "I", "If", "In", "It", "My", "Our",
  "Second", "She", "So", "That", "The", "There", "These", "They", "Third", "This", "We", "What",
  "Why", "Yet", "You",
]

fn is_common_opener(word: Str) -> Bool {
  common_openers.has(word) or common_openers.has(word.trim_suffix("ly"))
}
