// A source's mark, as in "rose [3]." or "rose.³", stays in the text but isn't read out.
import unicode

pub fn removed(text: Str) -> Text {
  var kept = "", start = 0
  for (from, to) in spans(text) {
    kept.add(text[start..from])
    start = to
  }

  kept + text[start..]
}

// Where each mark starts and ends, in bytes. It takes in a space before it, since it belongs to the
// word that it follows.
fn spans(text: Str) -> List<(Int, Int)> {
  var found = List<(Int, Int)>(), end = 0, previous: Char? = none
  for (at, c) in unicode.char_indices(text) {
    if at >= end and opens_mark(previous, c) and mark_size(text[at..]) is some(size) {
      end = at + size
      found.push((if previous == ' ' { at - 1 } else { at }, end))
    }

    previous = c
  }

  found
}

// A raised number straight after a letter or a digit may be a power, as in "m²".
fn opens_mark(previous: Char?, c: Char) -> Bool {
  c == '['
    or (is_raised(c) and previous is some('.' | ',' | ';' | ':' | '?' | '!' | '"' | '”' | '’'))
}

fn mark_size(text: Str) -> Int? {
  inside = text.strip_prefix("[") else return unicode.split_prefix_where(text, is_raised).0.size
  (numbers, rest) = unicode.split_prefix_where(inside, c => c is '0'..='9' | ',' | ' ' | '-' | '–')
  if rest.starts_with("]") { numbers.size + 2 } else { none }
}

fn is_raised(c: Char) -> Bool { c is '⁰' | '¹' | '²' | '³' | '⁴'..='⁹' }

// Cuts a text after each break that isn't part of a mark, and after any spaces that follow it.
pub fn words(text: Str, is_break: fn(Char) -> Bool) -> List<Text> {
  marks = spans(text)
  var found = List<Text>(), start = 0, is_after_break = false
  for (at, c) in unicode.char_indices(text) {
    if is_after_break and c != ' ' {
      found.push(text[start..at])
      start = at
    }

    is_after_break = is_break(c) and not marks.any(((from, to)) => from <= at < to)
  }

  if start < text.size { found.push(text[start..]) }
  found
}
