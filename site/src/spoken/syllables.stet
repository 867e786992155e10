// Estimates the syllables in English words from their spelling.
import unicode

const vowels = ascii_set("aeiouy")

// Common words that the spelling rules below would get wrong.
const exceptions: List<(Text, Int)> = [
  ("area", 3), ("idea", 3), ("every", 2), ("everyone", 3), ("everything", 3), ("business", 2),
  ("businesses", 3), ("evening", 2), ("maybe", 2), ("wednesday", 2), ("aren't", 1), ("weren't", 1),
  ("whole", 1), ("argue", 2), ("argued", 2), ("million", 2), ("billion", 2), ("trillion", 2),
]

// A word that begins with one of these has a silent e in its middle, as "nineteen" does.
const silent_starts: List<Text> = ["nine", "some", "home", "there", "life", "time", "house"]

// These endings leave a silent e before them silent, as in "safety" and "statement".
const neutral_endings: List<Text> = ["ly", "ment", "ments", "ful", "fully", "less", "ness", "ty"]

// In each of these, two vowels side by side are two syllables.
const split_vowels: List<Text> = [
  "dia", "ria", "lia", "bia", "dio", "rio", "vio", "bio", "iu", "tua", "sua", "nua", "dua", "rua",
  "scie", "iet", "erien", "dien", "lier", "sier", "deo", "creat", "reali", "react", "poe",
]

pub fn count(text: Str) -> Int {
  plain = without_accents(text).replace("’", "'")
  words = unicode.split_where(plain, c => not unicode.is_letter(c) and c != '\'')
  words.sum(word => in_word(unicode.trim_where(word, c => c == '\'')))
}

fn without_accents(text: Str) -> Text {
  if text.size == text.char_count() { return text }
  var plain = ""
  for c in unicode.nfd(text.replace("é", "ay")).chars {
    if unicode.mark_category(c) is none { plain.push_char(c) }
  }

  plain
}

fn in_word(word: Str) -> Int {
  if word.is_empty() { return 0 }
  initials = word.trim_suffix("s").trim_suffix("'")
  if is_spelled_out(initials) { return initials.size + 2 * initials.count("W") }

  lower = word.lower_ascii()
  for (known, syllables) in exceptions {
    if lower == known or lower.trim_suffix("s") == known { return syllables }
  }

  if lower.strip_suffix("n't") is some(verb) {
    return by_spelling(verb) + if ends_in_consonant(verb) { 1 } else { 0 }
  }

  by_parts(lower.replace("'", ""))
}

// Short words that are likelier to be in capitals for emphasis than to be initials.
const shouted_words: List<Text> = [
  "ALL", "AND", "ANY", "ARE", "BUT", "CAN", "DO", "FOR", "HOW", "IN", "IS", "IT", "NO", "NOT",
  "NOW", "OF", "ONE", "OUR", "THE", "TO", "WE", "WHY", "YES", "YOU",
]

// "BBC" and "UK" are said a letter at a time, and "NATO" as a word.
fn is_spelled_out(word: Str) -> Bool {
  if word.size < 2 or not word.bytes.all(b => b is 'A'..='Z') { return false }
  if word.size <= 3 { return not shouted_words.has(word) }
  word[..3].lower_ascii().bytes.find_in(vowels) is none or word == "OECD"
}

fn by_parts(word: Str) -> Int {
  for start in silent_starts {
    rest = word.strip_prefix(start) else continue
    if rest.size > 1 { return 1 + by_spelling(rest) }
  }

  for ending in neutral_endings {
    stem = word.strip_suffix(ending) else continue
    if stem.size > 3 and stem.ends_with("e") and not stem.ends_with("ie") {
      return by_spelling(stem) + by_spelling(ending)
    }
  }

  by_spelling(word)
}

fn by_spelling(word: Str) -> Int {
  var total = vowel_groups(word) + split_vowels.count(pair => word.contains(pair))
  if has_silent_ending(word) { total -= 1 }
  if has_extra_ending(word) { total += 1 }
  max(total, 1)
}

fn vowel_groups(word: Str) -> Int {
  var groups = 0, was_vowel = false
  for at, letter in word.bytes {
    // Between two vowels, as in "player", a y is a consonant.
    is_glide = letter == 'y' and was_vowel and at + 1 < word.size and vowels.has(word[at + 1])
    is_vowel = vowels.has(letter) and not is_glide
    if is_vowel and not was_vowel { groups += 1 }
    was_vowel = is_vowel
  }

  groups
}

// The e is silent in "make", "makes" and "asked", but not in "table", "places" or "wanted".
fn has_silent_ending(word: Str) -> Bool {
  if word.ends_with("gue") or word.ends_with("que") { return true }
  stem = word.strip_suffix("e")
    else word.strip_suffix("es")
    else word.strip_suffix("ed")
    else return false
  (last, last_two) = (stem.last_bytes(1), stem.last_bytes(2))
  if word.ends_with("ed") and last is "t" | "d" { return false }
  if word.ends_with("es") and (last is "s" | "x" | "z" | "c" | "g" or last_two is "ch" | "sh") {
    return false
  }

  is_syllabic = last is "l" | "r"
    and ends_in_consonant(stem[..stem.size - 1])
    and last_two is not "ll" | "rr" | "rl" | "wl"
  (ends_in_consonant(stem) or last == "y") and not is_syllabic
}

// "Being" and "racism" each have a syllable that has no vowel group of its own.
fn has_extra_ending(word: Str) -> Bool {
  stem = word.strip_suffix("ing") else return word.ends_with("ism") or word.ends_with("thm")
  not ends_in_consonant(stem) and stem.last_bytes(2) is not "ay" | "ey" | "oy" | "uy"
}

fn ends_in_consonant(word: Str) -> Bool {
  word.bytes.last() is some(letter) and not vowels.has(letter)
}
