// The signposts that debaters are taught, such as "secondly" and "I will show".
import ./keywords
import ./clauses { Word, plain_at, starts_clause }

// "My partner and I" isn't just the partner.
pub fn names_partner(words: [Word], at: Int) -> Bool {
  if words[at].plain is not "my" | "our" { return false }
  noun = if plain_at(words, at + 2) == "speaker" { at + 2 } else { at + 1 }
  is_with_speaker = plain_at(words, noun + 1) == "and" and plain_at(words, noun + 2) == "i"
  not is_with_speaker
    and plain_at(words, noun).trim_suffix("'s") is "partner" | "teammate" | "colleague" | "speaker"
}

// Whether the speaker's own points begin here, as at "I will show", "I have two points" or "my
// first argument".
pub fn speaks_for_self(words: [Word], at: Int) -> Bool {
  if cue_size(words[at..]) is not none { return true }
  if words[at].plain is not "i" | "i'll" | "i've" | "my" or names_partner(words, at) {
    return false
  }

  // In "my partner will extend my points with…", they're still the partner's.
  if words[at].plain == "my" and not starts_clause(words, at) { return false }
  for word in words[at..].first_items(most_words_to_noun) {
    if names_points(word) or is_point_noun(word.plain) { return true }
    if word.ends_clause() { break }
  }

  false
}

// As in "I will make two main points".
const most_words_to_noun = 6

// "Second," and "my second point" count off a point, but "first aid" and "a second chance" don't.
pub fn is_counter(words: [Word], at: Int) -> Bool {
  (word, previous, next) = (words[at], plain_at(words, at - 1), plain_at(words, at + 1))
  is_last = word.plain is "final" | "finally" | "last" | "lastly"
  if keywords.ordinal(word.plain) is none and not is_last { return false }

  // As in "third and final point".
  noun = if next == "and" { plain_at(words, at + 3) } else { next }
  if is_point_noun(noun) { return previous is "" | "my" | "our" | "the" }
  if previous == "the" { return next == "is" }
  starts_clause(words, at)
    and (word.ends_clause()
      or word.plain.ends_with("ly")
      or next is "i" | "i'll" | "we" | "we'll" | "it" | "that" | "the" | "of" | "and")
}

const counters: List<Text> = ["firstly", "secondly", "thirdly", "fourthly", "fifthly"]

// Rewrites "(2)", "Two," and "contention two" as "secondly", so that there's one form to look for.
pub fn with_plain_counters(words: [Word]) -> List<Word> {
  var rewritten = words.list()
  for at, word in words {
    number = keywords.number_named(word.plain) else continue
    counter = counters.get(number - 1) else continue
    if is_point_noun(plain_at(words, at - 1)) and starts_clause(words, at - 1) {
      (rewritten[at - 1].plain, rewritten[at].plain) = (counter, "")
    } else if starts_clause(words, at) and (word.ends_clause() or word.written.ends_with(")")) {
      rewritten[at].plain = counter
    }
  }

  rewritten
}

pub fn is_point_noun(word: Str) -> Bool { is_section_noun(word) or word == "reason" }

// These can make a line a heading. Reason can't, since an argument counts off its own reasons, as
// in "Reason 1: Fees rose." It only numbers a promise, or a line that's a heading on other grounds.
pub fn is_section_noun(word: Str) -> Bool { word is "point" | "argument" | "contention" }

pub fn names_points(word: Word) -> Bool {
  word.plain is "points" | "arguments" | "reasons" | "contentions" | "things" | "issues" | "areas"
}

const speaking_verbs = keywords.stems(
  "address analyse argue consider cover demonstrate discuss establish examine explain explore focus look outline present prove show speak talk tell"
)

// The later verbs of "I will show that…, explain how…" have no "I will" of their own.
pub fn is_further_verb(words: [Word], at: Int) -> Bool {
  starts_clause(words, at)
    and speaking_verbs.has(keywords.stem(words[at].plain))
    and plain_at(words, at + 1) is "that" | "how" | "why" | "the" | "you"
}

// If the words begin like "I will also show" or "we are going to argue", how many that takes.
pub fn cue_size(words: [Word]) -> Int? {
  verb = try verb_to_come(words)

  // In "I will rebut their case", the verb is the point.
  stem = keywords.stem(words[verb].plain)
  if stem == "rebut" { verb } else if speaking_verbs.has(stem) { verb + 1 } else { none }
}

// If the words begin like "I will also" or "we are going to", the position of the verb after that.
fn verb_to_come(words: [Word]) -> Int? {
  if plain_at(words, 0) is not "i" | "i'd" | "i'll" | "i'm" | "we" | "we'll" | "we're" {
    return none
  }

  verb = 1 + try words[1..].find_where(word => not is_helper(word.plain))
  if words[..verb].any(word => looks_ahead(word.plain)) { verb } else { none }
}

pub type Step = first | next

// The step that's announced by the "I" of "I will first", "I will then" or "then I will". "Then we
// will all pay" announces nothing.
pub fn step_at(words: [Word], at: Int) -> Step? {
  verb = at + try verb_to_come(words[at..])
  if words[at].plain.starts_with("we") and cue_size(words[at..]) is none { return none }
  if words[at..verb].any(word => keywords.ordinal(word.plain) == 1) { return :first }
  if words[max(0, at - 1)..verb].any(word => word.plain == "then") { Step.next } else { none }
}

fn looks_ahead(word: Str) -> Bool {
  word is "i'll" | "we'll" | "will" | "shall" | "going" | "intend" | "want" | "like"
}

fn is_helper(word: Str) -> Bool {
  looks_ahead(word)
    or is_connective(word)
    or word is "am" | "are" | "to" | "be" | "would" | "briefly"
}

pub fn is_connective(word: Str) -> Bool {
  word is "" | "and" | "then" | "also" | "next" | "now" | "finally" | "lastly"
    or keywords.ordinal(word) is not none
}
