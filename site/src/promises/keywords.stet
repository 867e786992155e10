// Reduces words to the stems by which a promise and a heading are compared.
import unicode
import ../spoken/citations

// These are in nearly any promise or heading, so they say nothing about which is which.
const empty_words = """
  a about after again against all also am an and any are as at be because been before being both but
  by can cannot could did do does each even every for from get had has have he her here his how i if
  in into is it its just let make makes many may me more most much must my never no not now of on
  only or other our out over own same shall she should so some such than that the their them then
  there these they this those through to too under up us very was we were what when where which
  while who whole why will with without would you your
  argument arguments case clear contention contentions issue issues key main motion part point points
  reason reasons section side simple speech thing things today tonight
  one two three four five first second third fourth fifth final last next
  """.words()
  .list()
  .map(word => "{word}")

// Each is taken off for as long as three letters would be left.
const suffixes: List<Text> = [
  "ation", "ating", "ated", "ate", "ness", "ity", "ety", "ous", "ion", "ing", "ic", "al", "er",
  "ed", "ly", "s", "y", "ie", "e",
]

// A word in lower case, without the punctuation around it.
pub fn plain(word: Str) -> Text {
  unicode.lower(unicode.trim_where(word, c => not unicode.is_letter(c) and not c.is_digit()))
    .replace("’", "'")
}

pub fn words(text: Str) -> List<Text> {
  unicode
    .split_where(citations.removed(text), c => c is ' ' | '-' | '—' | '/')
    .map(word => plain(word))
    .filter(word => not word.is_empty())
}

// The words that carry a text's meaning.
pub fn of(text: Str) -> List<Text> {
  words(text).filter(word => word.size > 1 and not empty_words.has(word.cut('\'').0))
}

pub fn stems(text: Str) -> List<Text> { of(text).map(word => stem(word)) }

// "Fair", "fairness" and "unfair" have one stem, which needn't be a word.
pub fn stem(word: Str) -> Text {
  var rest = word.cut('\'').0
  if rest.size > 5 and rest.first_bytes(3) is not "uni" | "und" { rest = rest.trim_prefix("un") }
  while suffixes.first_where(suffix => can_lose(rest, suffix)) is some(suffix) {
    rest = rest.trim_suffix(suffix)
  }

  // A suffix may have doubled the last letter, as in "rebuttal".
  last = rest.last_bytes(1)
  if rest.size > 3 and rest.ends_with("{last}{last}") { rest.trim_suffix(last) } else { rest }
}

// The endings of "stress", "family" and "bully" only look like suffixes.
fn can_lose(word: Str, suffix: Str) -> Bool {
  rest = word.strip_suffix(suffix) else return false
  rest.size >= 3 and (rest.last_bytes(1), suffix) is not ("s", "s") | ("i", "ly") | ("l", "ly")
}

pub table ordinal(word: Str) -> Int? {
  "first" or "firstly"   => 1
  "second" or "secondly" => 2
  "third" or "thirdly"   => 3
  "fourth" or "fourthly" => 4
  "fifth" or "fifthly"   => 5
  else                   => none
}

// Reads "2", "second" or "two".
pub fn number_named(word: Str) -> Int? {
  word.parse_digits(10)
    else ordinal(word)
    else ["one", "two", "three", "four", "five"].find(word).map(at => at + 1)
}

// "12" and "xii" are numerals.
pub fn is_numeral(word: Str) -> Bool {
  word.parse_digits(10) is not none or word.char_list().all(c => c is 'i' | 'v' | 'x')
}
