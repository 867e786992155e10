// A source's mark, as in "rose [3]." or "rose.³", stays in the text but isn't read out.
import unicode
import ./dates
import ./numbers

pub fn removed(text: Str) -> Text {
  var kept = "", start = 0
  for (from, to) in spans(text) {
    kept.add(text[start..from])
    start = to
  }

  kept + text[start..]
}

// Where each mark starts and ends, in bytes. It takes in a space before it, since it belongs to the
// word that it follows.
fn spans(text: Str) -> List<(Int, Int)> {
  // This is asked of every word, and hardly any has a bracket or a raised number.
  if text.is_ascii() and not text.has('[') { return [] }
  var found = List<(Int, Int)>(), end = 0, previous: Char? = none
  for (at, c) in unicode.char_indices(text) {
    if at >= end and opens_mark(previous, c) and mark_size(text[at..]) is some(size) {
      end = at + size
      found.push((if previous == ' ' { at - 1 } else { at }, end))
    }

    previous = c
  }

  found
}

// A raised number straight after a letter or a digit may be a power, as in "m²".
fn opens_mark(previous: Char?, c: Char) -> Bool {
  c == '['
    or (is_raised(c) and previous is some('.' | ',' | ';' | ':' | '?' | '!' | '"' | '”' | '’'))
}

fn mark_size(text: Str) -> Int? {
  inside = text.strip_prefix("[") else return unicode.split_prefix_where(text, is_raised).0.size
  (numbers, rest) = unicode.split_prefix_where(inside, c => c is '0'..='9' | ',' | ' ' | '-' | '–')
  if rest.starts_with("]") { numbers.size + 2 } else { none }
}

fn is_raised(c: Char) -> Bool { c is '⁰' | '¹' | '²' | '³' | '⁴'..='⁹' }

// Cuts a text after each break that isn't part of a mark, and after any spaces that follow it.
pub fn words(text: Str, is_break: fn(Char) -> Bool) -> List<Text> {
  marks = spans(text)
  var found = List<Text>(), start = 0, is_after_break = false
  for (at, c) in unicode.char_indices(text) {
    if is_after_break and c != ' ' {
      found.push(text[start..at])
      start = at
    }

    is_after_break = is_break(c) and not marks.any(((from, to)) => from <= at < to)
  }

  if start < text.size { found.push(text[start..]) }
  found
}

// Whether a text ends with a name and a year in round brackets, and perhaps a page. Unlike a mark,
// such a source is read out. "(2020)", "(March 2020)" and "(Since 2020)" name nobody.
pub fn ends_with_named_source(text: Str) -> Bool {
  said = removed(text)
  bare = unicode.trim_where(said, c => {
    c is ' ' | '*' | '_' | '"' | '”' | '’' or unicode.is_default_ignorable(c)
  })

  (_, some(source)) = (bare.strip_suffix(")") else return false).cut_last('(') else return false
  words = unicode.split_where(source, c => not unicode.is_word_char(c)).filter(it => it != "")
  year = words.find_last_where(word => dates.year(word.trim_end_chars(year_letters)) is not none)
    else return false
  has_name = words[..year].any(word => is_name(word, source.has(',')))
  has_name
    and dates.date(source) is none
    and words[year + 1..].all(word => word is "p" | "pp" or numbers.is_digits(word))
}

// As in "2020a".
const year_letters = ascii_set("abcdef")

// A student may leave out a name's capital, and then only the comma shows that it's one.
fn is_name(word: Str, has_comma: Bool) -> Bool {
  if word.lower_ascii() is "in" | "since" | "by" | "from" | "to" | "until" | "before" | "after" {
    return false
  }

  word.char_list().any(c => unicode.is_upper(c) or (has_comma and unicode.is_letter(c)))
}
