// Breaks a sentence into the words and figures that are said, and counts each one's beats. A beat
// is the time of one syllable, and pauses are counted in beats too.
import unicode
import ./citations
import ./figures
import ./syllables
import ./thousands

pub const short_pause = 1
pub const long_pause = 2

// A date such as "March 14, 2024" is the longest figure.
const most_words_in_figure = 3

// A word, or a figure of several words. `text` is just as it was written, with the space after it.
// `spoken` is what's said for a figure, and `beats` includes any pause that follows.
pub data Phrase { text: Text, spoken: Text?, beats: Size }

pub fn split(sentence: Str) -> List<Phrase> {
  // A dash ends a word too, so that "cost—£5m—is" has a figure in it.
  (written, words) =
    thousands.joined(citations.words(sentence, c => thousands.is_separator(c) or c == '—'))
  var phrases = List<Phrase>(), at = 0
  while at < words.size {
    previous = if at == 0 { "" } else { bare(words[at - 1]).lower_ascii() }
    (count, spoken) = figure_at(words[at..], previous)
    text = written[at..at + count].join("")
    at += count
    pause = if at == words.size { long_pause } else { pause_after(text) }
    beats = syllables.count(spoken else in_full(bare(text))) + pause
    phrases.push(Phrase { text, spoken, beats })
  }

  phrases
}

// How many of these words make up the next phrase, and how it's said if it's a figure.
fn figure_at(words: [Text], previous: Str) -> (Int, Text?) {
  for count in reverse 2..=min(most_words_in_figure, words.size) {
    if not words[..count].any(word => has_figure(word)) { break }
    if bare(words[0]).is_empty() or bare(words[count - 1]).is_empty() { continue }
    spoken = figures.recognize(bare(words[..count].join(""))) else continue
    return (count, after_word(spoken, previous))
  }

  if not has_figure(words[0]) { return (1, none) }
  expects_year =
    previous is "in" | "since" | "until" | "before" | "after" | "year" or not is_a_count(words)
  (1, after_word(figures.say(bare(words[0]), expects_year), previous))
}

// A date brings its own "the", which isn't said twice in "on the 14 March".
fn after_word(spoken: Str, previous: Str) -> Text {
  if previous == "the" { spoken.trim_prefix("the ") } else { spoken }
}

fn has_figure(word: Str) -> Bool { figures.is_in(bare(word)) }

// Whether the first word counts the second, as in "1605 men".
fn is_a_count(words: [Text]) -> Bool {
  [number, next, ..] = words else return false
  noun = bare(next)
  is_plural =
    noun is "people" | "men" | "women" | "children" or (noun.size > 3 and noun.ends_with("s"))
  is_plural and pause_after(number) == 0
}

// Removes the punctuation around a word, apart from what belongs to a figure, as in "-5" and "5%".
pub fn bare(word: Str) -> Text {
  said = citations.removed(word)
  (_, opened) = unicode.split_prefix_where(said, is_wrapping)
  unicode.split_suffix_where(opened, c => is_wrapping(c) or is_pause(c) or c == '.').0
}

fn is_wrapping(c: Char) -> Bool {
  thousands.is_separator(c)
    or c is '"' | '\'' | '“' | '”' | '‘' | '’' | '(' | ')' | '[' | ']' | '*' | '_'
}

fn is_pause(c: Char) -> Bool { c is ',' | ';' | ':' | '—' | '–' | '-' | '…' | '?' | '!' }

fn pause_after(word: Str) -> Int {
  said = citations.removed(word)
  var unwrapped = unicode.trim_where(said, is_wrapping)
  if unwrapped.next_back() is some(last) and is_pause(last) { short_pause } else { 0 }
}

fn in_full(word: Str) -> Text {
  match word {
    "&" => "and"
    "+" => "plus"
    "=" => "equals"
    "e.g" => "for example"
    "etc" => "et cetera"
    "v" | "vs" => "versus"
    "Mr" => "mister"
    "Mrs" => "missus"
    "Dr" => "doctor"
    "Prof" => "professor"
    else => word
  }
}
