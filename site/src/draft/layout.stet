// Reads the layout of a pasted draft. Pasting loses bold type and font sizes, so a heading has to
// be known by its shape and by the lines around it.
import unicode
import ../spoken/figures
import ../spoken/phrases
import ./continuing
import ./edition { Edition, latest }
import ./headings { Heading, is_label_title, only_sounds_like_point }
import ./pasted { Line, Pasted, word_count }
import ./pieces { Piece, assembled, find_holds }
import ./sentences { starts_in_lower_case }
import ./speech { Content, Sentence, Setting, Speech }
import ./stressing
import ./unwritten

pub const most_heading_words = 8

// A heading can be longer if it has a label, as in "Point two: …", or blank lines on both sides.
const most_words_when_set_apart = 16

const bullets: List<Text> = ["- ", "* ", "– ", "•", "●"]

type Kind = heading | item | prose

// The row that a word is on, and how many words the draft has up to the end of it.
data Spot { row: Int, end: Int }
data Block { kind: Kind, text: Text, spots: List<Spot>, is_run_in: Bool }

fn piece_at(content: Content, spots: [Spot]) -> Piece {
  last = spots[spots.size - 1]
  Piece { content, row: last.row, start: spots[0].end - 1, end: last.end }
}

fn spots_of(line: Line) -> List<Spot> {
  count = word_count(line.text)
  List.filled_by(count, at => Spot { row: line.row, end: line.end - count + at + 1 })
}

pub fn read(draft: Str) -> Speech { assembled(pieces(draft)) }

// The headings, sentences, directions and holds in order. A direction or a hold goes before any
// sentence that it interrupts.
pub fn pieces(draft: Str) -> List<Piece> {
  var found = pieces_with(draft, [])
  stressed = stressing.rows_of_spoken_bold(found)
  if not stressed.is_empty() { found = pieces_with(draft, stressed) }

  // This comes last, so that no hold can change whether another line is a heading or speech. The
  // heading below a hold now stands alone, and may turn out to be unwritten.
  if find_holds(edit found) { unwritten.mark(edit found, none) }
  found
}

fn pieces_with(draft: Str, stressed_rows: [Int]) -> List<Piece> {
  (laid_out, last_line) = pieces_in(pasted.tidy(draft, latest, stressed_rows), latest)
  var found = laid_out
  unwritten.mark(edit found, last_line)
  found
}

pub fn pieces_in(tidied: Pasted, rules: Edition) -> (List<Piece>, Piece?) {
  laid_out = blocks(tidied.lines)
  var found = laid_out.flat_map(block => pieces_of(block, rules))
  for line in tidied.directions { found.push(piece_at(:direction(line.text), spots_of(line))) }

  found.sort_by(piece => piece.row)
  (found, last_line_as_heading(tidied.lines, laid_out))
}

fn last_line_as_heading(lines: [Line], laid_out: [Block]) -> Piece? {
  (line, block) = (try lines.last(), try laid_out.last())
  is_lone = block.kind == :prose and block.text == line.text
  if not is_lone or not looks_like_heading(lines, lines.size - 1) { return none }
  piece_at(:heading(Heading(line.text, line.rules)), block.spots)
}

fn pieces_of(block: Block, rules: Edition) -> List<Piece> {
  if block.kind == :heading {
    heading = Heading(block.text, rules, is_run_in: block.is_run_in)
    return [piece_at(:heading(heading), block.spots)]
  }

  (words, first) = if block.kind == :item {
    (item_words(block.text), Setting.item)
  } else {
    (block.text[..], Setting.paragraph)
  }

  var found = List<Piece>(), rest = block.spots.last_items(word_count(words))
  for at, sentence in sentences.split(words, rules: rules) {
    setting = if at == 0 { first } else { Setting.run_on }
    content = Content.sentence(Sentence { phrases: phrases.split(sentence), setting })
    count = word_count(sentence)
    found.push(piece_at(content, rest[..count]))
    rest = rest[count..]
  }

  found
}

// Gives each heading, item and paragraph, and rejoins the lines of any sentence that was wrapped.
fn blocks(lines: [Line]) -> List<Block> {
  var found = List<Block>(), above = Kind.heading
  listed = listed_numbers(lines)
  for at, line in lines {
    var kind = kind_of(lines, at, found)
    if kind == :item and starts_with_figure(lines, at, listed) { kind = :prose }
    if kind == :prose and is_wrapped(lines, at, above) {
      edit block = found[found.size - 1]
      block.text.add(" {line.text}")
      block.spots += spots_of(line)
    } else {
      found.push(Block { kind, text: line.text, spots: spots_of(line), is_run_in: line.is_run_in })
      above = kind
    }
  }

  found
}

// Whether the line goes on with a sentence from the line above.
fn is_wrapped(lines: [Line], at: Int, above: Kind) -> Bool {
  if lines[at].has_gap_above or above == :heading { return false }
  previous = lines[at - 1]
  is_open = not previous.has_final_stop() and not previous.text.ends_with(":")
  starts_in_lower_case(lines[at].text) or (above == :prose and is_open)
}

fn kind_of(lines: [Line], at: Int, earlier: [Block]) -> Kind {
  above = earlier.last()?.kind else Kind.heading
  (text, rules) = (lines[at].text, lines[at].rules)
  if lines[at].is_stressed { return :prose }
  if is_marked_heading(lines[at]) { return :heading }
  if bullets.any(bullet => text.starts_with(bullet)) { return :item }
  if at + 1 < lines.size and continues_a_heading(lines[at], earlier) { return :heading }
  is_numbered = number_of(text) is not none
  if is_wrapped(lines, at, above) and not is_numbered { return :prose }
  if not looks_like_heading(lines, at) {
    return if is_numbered { :item } else { :prose }
  }

  if is_in_list(lines, at, above) { return :item }
  if rules.knows_all_bullets() and figures.starts_with_minus(text) { return :item }

  // A last line, such as "I beg to propose", has nothing to head, unless it's like "Point 3".
  is_unwritten = rules.has_unwritten_sections() and Heading(text, rules).is_unmistakable()
  if at + 1 == lines.size and not is_unwritten { :prose } else { :heading }
}

// Markdown marks a heading as "# Cost" or "**Cost**". A whole sentence in bold is only emphasis.
fn is_marked_heading(line: Line) -> Bool {
  text = line.text
  is_bold = text.starts_with("**") and text.ends_with("**") and text.count("**") == 2
  text.starts_with("# ") or text.starts_with("##") or (is_bold and not line.has_final_stop())
}

// Such a line needn't look like a heading, as "cost (cont'd.)" doesn't. But "Bullying continued."
// is a sentence.
fn continues_a_heading(line: Line, earlier: [Block]) -> Bool {
  if not line.rules.has_continuations() or continuing.subjects(line.text).is_empty() {
    return false
  }

  is_sentence = line.text.cut_text(" continued") is (subject, some("." | "!" | "?"))
    and subject.char_list().last() is some(last)
    and unicode.is_letter(last)
  not is_sentence
    and earlier.any(it => it.kind == :heading and continuing.continues(line.text, it.text))
}

fn looks_like_heading(lines: [Line], at: Int) -> Bool {
  line = lines.get(at) else return false
  if line.has_final_stop() or line.text.last_bytes(1) is "," | ";" { return false }
  next = lines.get(at + 1)
  if next is some(below) and not below.has_gap_above and starts_in_lower_case(below.text) {
    return false
  }

  lower = line.text.lower_ascii()
  words = unicode.split_where(lower, c => c is ' ' | ':').filter(word => not word.is_empty())
  if line.rules.knows_all_labels() and words is [only] and is_label_title(only) { return true }
  if is_greeting(lower) or leads_on(words[words.size - 1]) { return false }
  if line.rules.speaks_lead_words() and lower.starts_with("point taken:") { return false }
  has_label = words.first_items(2).any(word => word is "point" | "argument" | "contention")
    and not is_wrapped_remark(line)
  if holds_a_sentence(line) and not has_label { return false }
  if line.text.ends_with(":") and not has_label {
    return words.size <= 3 and words[0] is not "i" | "we"
  }

  is_set_apart = has_label or (line.has_gap_above and (next?.has_gap_above else true))
  words.size <= if is_set_apart { most_words_when_set_apart } else { most_heading_words }
}

// The first line of "Point made: …" or "Argument over. They …" has no label.
fn is_wrapped_remark(line: Line) -> Bool {
  line.rules.speaks_lead_words()
    and only_sounds_like_point(line.text)
    and (word_count(line.text.cut(':').0) == 2 or holds_a_sentence(line))
}

// The stop after a section's number, as in "II. Cost", doesn't make a sentence.
fn holds_a_sentence(line: Line) -> Bool {
  sentences.finished(line.text, line.rules).any(sentence => sentence.size > "III.".size)
}

fn is_greeting(lower: Str) -> Bool {
  ["good morning", "good afternoon", "good evening", "ladies and", "madam ", "thank you"].any(
    greeting => lower.starts_with(greeting)
  )
}

// A line that ends in one of these words is leading into the next.
fn leads_on(word: Str) -> Bool {
  word is "and" | "are" | "by" | "in" | "is" | "of" | "that" | "the" | "this" | "to" | "example"
    | "points" | "reasons" | "said" | "says"
}

// The short lines of a list look like headings, but they come in a run.
fn is_in_list(lines: [Line], at: Int, above: Kind) -> Bool {
  (previous, next) = (lines.get(at - 1), lines.get(at + 1))
  if number_of(lines[at].text) is some(number) {
    return number_of(next?.text else "") == number + 1
      or (above == :item and number_of(previous?.text else "") == number - 1)
  }

  if above == :item and not lines[at].has_gap_above {
    return (next?.has_gap_above else true) or looks_like_heading(lines, at + 1)
  }

  above == :prose and (previous?.text else "").ends_with(":") and looks_like_heading(lines, at + 1)
}

// The numbers that begin lines of speech, and have a stop after them.
fn listed_numbers(lines: [Line]) -> Set<Int> {
  var listed = Set<Int>()
  for at, line in lines {
    number = number_of(line.text) else continue

    // A heading that stands apart doesn't make a list with the sentence above it.
    is_apart = line.has_gap_above and not looks_like_heading(lines, at - 1)
    is_speech = not looks_like_heading(lines, at)
      or is_in_list(lines, at, if is_apart { :prose } else { :item })
    if is_speech and has_stop_after_number(line) { listed.add(number) }
  }

  listed
}

// Whether a line's number is spoken, as when it wraps after "over the age of" or "(aged 11 to".
fn starts_with_figure(lines: [Line], at: Int, listed: Set<Int>) -> Bool {
  number = number_of(lines[at].text) else return false
  if not lines[at].rules.speaks_leading_figures() { return false }
  if has_stop_after_number(lines[at]) {
    return number != 1 and not listed.has(number - 1) and not listed.has(number + 1)
  }

  lines.get(at - 1) is some(above)
    and above.text.cut_last('(').1 is some(rest)
    and not rest.has(')')
}

fn has_stop_after_number(line: Line) -> Bool { line.text.cut(' ').0.ends_with(".") }

// Gives the 2 of a line that begins "2. " or "2) ".
fn number_of(text: Str) -> Int? {
  (mark, some(_)) = text.cut(' ') else return none
  if mark.size > 3 { return none }
  (mark.strip_suffix(".") else try mark.strip_suffix(")")).parse_digits(10)
}

fn item_words(text: Str) -> Str {
  if number_of(text) is not none and text.cut(' ').1 is some(rest) { return rest }
  bullet = bullets.first_where(mark => text.starts_with(mark)) else return text
  text[bullet.size..]
}
