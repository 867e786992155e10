// Tells a heading that begins like "Point 2" from a remark that begins like "Point taken".
import ../promises/keywords
import ../promises/signposts { is_section_noun }
import ../spoken/numbers
import ./pasted { word_count }

// Words that name a point speak for a heading, a remark is always speech, and any others leave it
// to the line's shape.
pub type Lead = point | remark | ordinary

// `title` is what comes before a colon, in a line that goes on with a sentence.
pub fn of_run_in(title: Str) -> Lead {
  words = lower_words(title)
  if words.size == 2 and only_sounds_like_point(title) { return :remark }
  if is_point_title(words) { :point } else { :ordinary }
}

// A line with no stop could be "Argument from cost", so only "Point taken:" is sure to be a remark.
// "Point made: …" and "Argument over. They …" are ordinary, since they may only begin one.
pub fn of_line(text: Str, words: [Text], holds_a_sentence: Bool) -> Lead {
  if text.lower_ascii().starts_with("point taken:") { return :remark }
  if not mentions_point(words) { return :ordinary }
  is_like_remark =
    only_sounds_like_point(text) and (word_count(text.cut(':').0) == 2 or holds_a_sentence)
  if is_like_remark { :ordinary } else { :point }
}

pub fn lower_words(title: Str) -> List<Text> {
  title.lower_ascii().words().list().map(word => "{word}")
}

// As "point 2" and "third argument" are.
pub fn is_point_title(words: [Text]) -> Bool {
  (words is [noun, _] and is_section_noun(noun))
    or words is ["first" | "second" | "third", "point" | "argument"]
}

pub fn mentions_point(words: [Text]) -> Bool {
  words.first_items(2).any(word => is_section_noun(word))
}

// Whether a text begins as "Point taken" does, with a word where a number or a letter should be.
fn only_sounds_like_point(text: Str) -> Bool {
  keywords.words(text) is [noun, next, ..] and is_section_noun(noun) and not is_numbering(next)
}

pub fn is_numbering(word: Str) -> Bool {
  word.char_count() == 1
    or word.char_list().any(c => c.is_digit())
    or keywords.is_numeral(word)
    or keywords.ordinal(word) is not none
    or numbers.is_name(word)
}
