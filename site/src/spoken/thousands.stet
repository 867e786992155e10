// A number's thousands may be marked off by spaces, as in "1 000 000".
import unicode
import ./dates
import ./numbers

// An ordinary, a non-breaking or a thin space, or one that's both of those.
pub fn is_separator(c: Char) -> Bool { c is ' ' | '\u{a0}' | '\u{2009}' | '\u{202f}' }

// A gap between words is tidied to one ordinary space, unless that could change a number. There a
// separator is kept, and any other gap is left too wide to be one.
pub fn tidy_gap(before: Str, gap: Str, after: Str) -> Text {
  if not numbers.is_digits(before.last_bytes(1)) or not starts_with_group(after) { return " " }
  if gap.char_list() is [only] and is_separator(only) { gap } else { "  " }
}

// Makes one word of each such number. Every word ends with the spaces that follow it, and is given
// both as it was written and with commas for its separators.
pub fn joined(words: [Text]) -> (List<Text>, List<Text>) {
  var written = List<Text>(), with_commas = List<Text>(), start = 0
  for at, word in words {
    if words.get(at + 1) is some(next) and starts_with_group(next) and can_lead(word) { continue }
    written.push(words[start..=at].join(""))
    with_commas.push(words[start..at].map(part => "{unicode.trim(part)},").join("") + word)
    start = at + 1
  }

  (written, with_commas)
}

// The 100 of "100,000" belongs to a number that has commas.
fn starts_with_group(text: Str) -> Bool {
  (digits, rest) = unicode.split_prefix_where(text, c => c.is_digit())
  digits.size == 3
    and not (rest.strip_prefix(",") is some(more) and numbers.is_digits(more.first_chars(1)))
}

// Whether a word ends in up to three digits and one separator. They can't be the end of something
// else, as they are in "2.5", "10:30", "2019-21" and "Covid-19".
fn can_lead(word: Str) -> Bool {
  (figure, gap) = unicode.split_suffix_where(word, is_separator)
  (before, digits) = unicode.split_suffix_where(figure, c => c.is_digit())
  is_in_figure = before.char_list() is [.., '0'..='9', '.' | ',' | ':' | '/']
    or dates.year(before.first_chars(4)) is not none
  name = before.trim_suffix("-").char_list()
  is_in_name = name.all(unicode.is_letter) and name.any(unicode.is_upper)
  gap.char_count() == 1 and 1 <= digits.size <= 3 and not is_in_figure and not is_in_name
}
