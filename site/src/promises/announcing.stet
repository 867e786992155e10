// Picks out the points that one sentence announces.
import unicode
import ./keywords
import ./signposts {
  cue_size, is_connective, is_counter, is_further_verb, is_point_noun, names_partner, names_points,
  speaks_for_self, step_at, with_plain_counters,
}
import ./clauses { Word, parts_from, plain_at, words_of }

// Each point's wording, and its number if the speaker counts them. A list that has no count of its
// own goes on from `steps_before`.
pub fn points(sentence: Str, steps_before: Int) -> List<(Text, Int?)> {
  words = with_plain_counters(own_words(words_of(sentence)))
  counted = parts_from(words, at => is_counter(words, at))
  announced = announced_points(words, steps_before)

  // In "I will cover cost, safety and finally fairness", only the last point is counted.
  if counted.size < announced.size
      and keywords.ordinal(counted.first()?.first()?.plain else "") != 1
      and not is_counter(words, 0) {
    return announced
  }

  counted.map(part => (wording(part), keywords.ordinal(part[0].plain)))
}

pub fn item_wording(item: Str) -> Text { wording(own_words(words_of(item))) }

pub fn says_first_step(sentence: Str) -> Bool {
  words = words_of(sentence)
  not parts_from(words, at => step_at(words, at) == :first).is_empty()
}

// Whether the sentence says "I will then" before it makes any other point.
pub fn begins_with_next_step(sentence: Str) -> Bool {
  words = with_plain_counters(words_of(sentence))
  for at in 0..words.size {
    if step_at(words, at) == :next { return true }
    if is_counter(words, at) or speaks_for_self(words, at) { break }
  }

  false
}

pub fn turns_to_self(sentence: Str) -> Bool { has_own_points(words_of(sentence)) }

fn has_own_points(words: [Word]) -> Bool {
  not parts_from(words, at => speaks_for_self(words, at)).is_empty()
}

// Whether the sentence introduces a list that a teammate will deliver.
pub fn hands_to_partner(sentence: Str) -> Bool {
  words = words_of(sentence)
  parts_from(words, at => names_partner(words, at)).last() is some(part)
    and not has_own_points(part)
    and (part.any(names_points) or sentence.ends_with(":"))
}

// Leaves out what a teammate will do, from "my partner" up to the speaker's own points.
fn own_words(words: [Word]) -> List<Word> {
  parts_from(words, at => at == 0 or names_partner(words, at) or speaks_for_self(words, at))
    .filter(part => not names_partner(part, 0))
    .flatten()
}

// The points of "three reasons: a, b and c", or of each "I will …" in the sentence.
fn announced_points(words: [Word], steps_before: Int) -> List<(Text, Int?)> {
  (items, before) = if list_start(words) is some(start) {
    (list_items(words[start..]), 0)
  } else {
    (cued_parts(words).flat_map(part => list_items(part[(cue_size(part) else 0)..])), steps_before)
  }

  List.filled_by(
    items.size,
    at => (wording(items[at]), if items.size > 1 { some(before + at + 1) } else { none }),
  )
}

fn list_start(words: [Word]) -> Int? {
  noun = try words.find_where(names_points)
  if not words[..noun].any(
    word => word.plain is "two" | "three" | "four" | "five" | "2" | "3" | "4" | "my" | "our"
  ) {
    return none
  }

  rest = words[noun..]
  noun
    + 1
    + (rest.find_where(word => word.introduces())
      else try rest.first_items(3).find_where(word => word.plain == "are"))
}

fn cued_parts(words: [Word]) -> List<List<Word>> {
  parts_from(words, at => cue_size(words[at..]) is not none)
}

// Semicolons or verbs divide a list if it has any. A list of clauses divides at each "that", "how"
// or "why", so that one clause keeps its commas. Any other divides at its commas and last "and".
fn list_items(list: [Word]) -> List<List<Word>> {
  words = list[(list.find_where(word => word.plain is not "to" | "you" | "today") else 0)..]
  if words.any(word => word.written.ends_with(";")) {
    return parts_from(words, at => at == 0 or words[at - 1].written.ends_with(";"))
  }

  by_verb = parts_from(words, at => at == 0 or is_further_verb(words, at))
  if by_verb.size > 1 { return by_verb }
  if opens_clause(plain_at(words, 0)) {
    return parts_from(words, at => {
      at == 0
        or (opens_clause(words[at].plain)
          and (words[at - 1].ends_clause() or words[at - 1].plain == "and"))
    })
  }

  has_serial_comma = not parts_from(
    words,
    at => at > 0 and words[at].plain == "and" and words[at - 1].ends_clause(),
  ).is_empty()
  last_and = if has_serial_comma {
    none
  } else {
    words.find_last_where(word => word.plain == "and")
  }

  parts_from(words, at => at == 0 or words[at - 1].written.ends_with(",") or last_and == at)
}

fn opens_clause(word: Str) -> Bool { word is "that" | "how" | "why" }

// Turns "second point is that it costs too much, and" into "It costs too much".
fn wording(part: [Word]) -> Text {
  var words = part
  while signpost_size(words) is some(size) { words = words[size..] }
  end = words.find_last_where(
    word => word.plain is not "" | "and" | "then" | "while" | "my" | "our" | "the"
  ) else return ""
  text = words[..end + 1].map(word => word.written).join(" ").replace("*", "")
  var rest = unicode.trim_where(text, c => c is ',' | ';' | ':' | '.' | '!' | '—')
  first = rest.next_char() else return ""
  "{unicode.upper_char(first)}{rest}"
}

// How many of the first words are signposting, and no part of the point itself.
fn signpost_size(words: [Word]) -> Int? {
  (first, second) = ((try words.first()).plain, plain_at(words, 1))
  if is_point_noun(first) and second is "is" | "concerns" { return 2 }
  if is_further_verb(words, 0) { return 1 }
  if first == "of" and second == "all" { return 2 }
  if keywords.ordinal(first) is not none or first is "final" | "last" {
    return if is_counter(words, 0) or second == "is" { 1 } else { none }
  }

  is_filler = first is "that" | "is" | "about" | "on" | "at" | "you" | "today" | "foremost"
  if is_filler or is_connective(first) or is_point_noun(first) { 1 } else { cue_size(words) }
}
