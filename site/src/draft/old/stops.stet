// Where sentences end, as the editions before the sixth found that.
import unicode
import ../edition { Edition }
import ../sentences { Word, ends_in_stop, without_quotes }

pub fn split(paragraph: Str, edition: Edition) -> List<Text> {
  if edition.has(:source_marks) { return sentences.split(paragraph) }
  words = unicode.words(paragraph).map(word => Word { written: "{word} ", said: word })
  sentences.cut_at_stops(words, word => has_final_stop(word, edition))
}

pub fn finished(paragraph: Str, edition: Edition) -> List<Text> {
  if not sentences.has_any_stop(paragraph) { return [] }
  split(paragraph, edition).filter(sentence => has_final_stop(sentence, edition))
}

pub fn has_final_stop(text: Str, edition: Edition) -> Bool {
  if edition.has(:source_marks) { return sentences.has_final_stop(text) }
  ends_in_stop(without_quotes(before_citation(text)))
}

// All that followed a "[" was dropped, unless it had a letter in it.
fn before_citation(text: Str) -> Str {
  (before, some(mark)) = text.cut('[') else return text
  if mark.has(']') and not mark.char_list().any(unicode.is_letter) { before } else { text }
}
