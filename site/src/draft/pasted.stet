// Tidies a pasted draft into lines and stage directions.
import unicode
import ../spoken/citations
import ../spoken/figures
import ../spoken/thousands
import ./lists
import ./sentences

// A line that isn't blank. The first line counts as having a gap above it. `row` is its position in
// the draft's lines, and `end` is how many words the draft has up to the end of it. A run-in
// heading was written on its paragraph's line. A stressed line begins with bold words that
// aren't a heading. Either has a gap above it, so the lines above are read alike for both.
pub data Line {
  text: Text,
  has_gap_above: Bool,
  row: Int,
  end: Int,
  is_run_in: Bool = false,
  is_stressed: Bool = false,
}

// A line that ends with a source, such as "(Smith, 2020)", is as good as one with a full stop.
pub fn Line.has_final_stop(self) -> Bool {
  sentences.has_final_stop(@text) or citations.ends_with_named_source(@text)
}

// The directions are kept apart, so that nothing that reads the lines can be misled by one.
pub data Pasted { lines: List<Line>, directions: List<Line> }

pub type Row = line(Text) | direction(Text) | gap

// A divider, such as "---" or "* * *", is as good as a blank line.
pub fn row_of(text: Str) -> Row {
  bare = without_emphasis(text)
  if is_stage_direction(bare) { return :direction(bare) }
  if has_letter_or_digit(text) or figures.is_in(text) {
    :line(lists.with_plain_bullet(text))
  } else {
    :gap
  }
}

pub fn tidy(draft: Str, read_row: fn(Str) -> Row) -> Pasted {
  var lines = List<Line>(), directions = List<Line>(), has_gap_above = true, end = 0
  for row, untidy in draft.lines() {
    written = without_tabs(unicode.trim(untidy))
    end += word_count(written)
    match read_row(written) {
      :line(text) => {
        lines.push(Line { text, has_gap_above, row, end })
        has_gap_above = false
      }
      :direction(text) => directions.push(Line { text, has_gap_above, row, end })
      :gap => has_gap_above = true
    }
  }

  Pasted { lines, directions }
}

pub fn has_letter_or_digit(text: Str) -> Bool {
  text.char_list().any(c => unicode.is_letter(c) or c.is_digit())
}

pub fn word_count(text: Str) -> Int { unicode.words(text).size }

fn without_tabs(line: Str) -> Text {
  var text = ""
  for part in line.split('\t') {
    if not text.is_empty() { text.add(thousands.tidy_gap(text, "\t", part)) }
    text.add(part)
  }

  text
}

// Takes up to three asterisks or underscores off both ends of a line.
fn without_emphasis(line: Str) -> Str {
  var inner = line
  for _ in 0..3 {
    mark = inner.first_bytes(1)
    if mark is not "*" | "_" { break }
    inner = inner[1..].strip_suffix(mark) else break
  }

  unicode.trim(inner)
}

// "(pause)" and "[Pause.]" are stage directions, but "(I mean it.)" is an aside that's spoken.
pub fn is_stage_direction(line: Str) -> Bool {
  inside(line, '[', ']') is not none
    or (inside(line, '(', ')') is some(words) and not sentences.has_final_stop(unicode.trim(words)))
}

// What's between the brackets, if one pair of them holds the whole line.
pub fn inside(line: Str, open: u8, close: u8) -> Str? {
  if line.bytes.first() != open { return none }
  var depth = 0
  for at, byte in line.bytes {
    if byte == open { depth += 1 }
    if byte == close { depth -= 1 }
    if depth == 0 {
      return if at == line.size - 1 { line[1..at] } else { none }
    }
  }

  none
}
