// A sentence's words, each with the punctuation that shows where its clause ends.
import unicode
import ./keywords

// `plain` is the word in lower case, without its punctuation.
pub data Word { written: Text, plain: Text }

pub fn Word.ends_clause(self) -> Bool { @written.last_bytes(1) is "," | ";" or @introduces() }

pub fn Word.introduces(self) -> Bool {
  @written.ends_with(":") or @written.ends_with("—") or @written is "-" | "–"
}

pub fn words_of(sentence: Str) -> List<Word> {
  spaced = sentence.replace("—", "— ")
  unicode.words(spaced).map(word => Word { written: word, plain: keywords.plain(word) })
}

// Cuts the words into parts that each begin where `starts` holds, and drops any before the first.
pub fn parts_from(words: [Word], starts: fn(Int) -> Bool) -> List<List<Word>> {
  var parts = List<List<Word>>()
  for at, word in words {
    if starts(at) { parts.push([]) }
    if edit parts.last() is some(part) { part.push(word) }
  }

  parts
}

pub fn plain_at(words: [Word], at: Int) -> Text { words.get(at)?.plain else "" }

pub fn starts_clause(words: [Word], at: Int) -> Bool {
  at == 0 or words[at - 1].ends_clause() or words[at - 1].plain is "and" | "then" | "but"
}
