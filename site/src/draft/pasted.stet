// Tidies a pasted draft into lines, with each heading on one of its own.
import unicode
import ../spoken/citations
import ../spoken/figures
import ../spoken/thousands
import ./edition { Edition }
import ./headings { Heading, is_stock_title }
import ./leads
import ./lists
import ./sentences

// A line that isn't blank. The first line counts as having a gap above it. `row` is its position in
// the draft's lines, and `end` is how many words the draft has up to the end of it. A run-in
// heading was written on its paragraph's line. A stressed line begins with bold words that
// aren't a heading. Either has a gap above it, so the lines above are read alike for both.
pub data Line {
  text: Text,
  has_gap_above: Bool,
  row: Int,
  end: Int,
  rules: Edition,
  is_run_in: Bool = false,
  is_stressed: Bool = false,
}

pub fn Line.has_final_stop(self) -> Bool {
  sentences.has_final_stop(@text, @rules) or @ends_with_source()
}

fn Line.ends_with_source(self) -> Bool {
  @rules.knows_named_sources() and citations.ends_with_named_source(@text)
}

// The directions are kept apart, so that nothing that reads the lines can be misled by one.
pub data Pasted { lines: List<Line>, directions: List<Line> }

pub fn tidy(draft: Str, rules: Edition, stressed_rows: [Int]) -> Pasted {
  var lines = List<Line>(), directions = List<Line>(), has_gap_above = true, end = 0
  for row, line in draft.lines() {
    text = without_tabs(unicode.trim(line))
    end += word_count(text)
    bare = if rules.unwraps_directions() { without_emphasis(text) } else { text[..] }
    if rules.has_directions() and is_stage_direction(bare, rules) {
      directions.push(Line { text: bare, has_gap_above, row, end, rules })
      continue
    }

    // A divider, such as "---" or "* * *", is as good as a blank line.
    is_gap = not text.char_list().any(c => unicode.is_letter(c) or c.is_digit())
      and not (rules.speaks_leading_figures() and figures.is_in(text))
    if not is_gap {
      is_stressed = text.starts_with("**") and stressed_rows.has(row)
      lines.push(Line {
        text: if rules.knows_all_bullets() { lists.with_plain_bullet(text) } else { text },
        has_gap_above: has_gap_above or is_stressed,
        row,
        end,
        rules,
        is_stressed,
      })
    }

    has_gap_above = is_gap
  }

  Pasted { lines: with_labels_set_apart(lines), directions }
}

pub fn word_count(text: Str) -> Int { unicode.words(text).size }

fn without_tabs(line: Str) -> Text {
  var text = ""
  for part in line.split('\t') {
    if not text.is_empty() { text.add(thousands.tidy_gap(text, "\t", part)) }
    text.add(part)
  }

  text
}

// Takes up to three asterisks or underscores off both ends of a line.
fn without_emphasis(line: Str) -> Str {
  var inner = line
  for _ in 0..3 {
    mark = inner.first_bytes(1)
    if mark is not "*" | "_" { break }
    inner = inner[1..].strip_suffix(mark) else break
  }

  unicode.trim(inner)
}

// "(pause)" and "[Pause.]" are stage directions, but "(I mean it.)" is an aside that's spoken.
fn is_stage_direction(line: Str, rules: Edition) -> Bool {
  if not rules.speaks_square_asides() and inside(line, '[', ']') is not none { return true }
  (inside(line, '(', ')') else inside(line, '[', ']')) is some(words)
    and not sentences.has_final_stop(unicode.trim(words), rules)
}

// What's between the brackets, if one pair of them holds the whole line.
fn inside(line: Str, open: u8, close: u8) -> Str? {
  if line.bytes.first() != open { return none }
  var depth = 0
  for at, byte in line.bytes {
    if byte == open { depth += 1 }
    if byte == close { depth -= 1 }
    if depth == 0 {
      return if at == line.size - 1 { line[1..at] } else { none }
    }
  }

  none
}

// Turns "Rebuttal: They are wrong." into a heading and a sentence.
fn with_labels_set_apart(lines: [Line]) -> List<Line> {
  var parted = List<Line>()
  for at, line in lines {
    if run_in_label(line) is some((label, rest))
        and not line.is_stressed
        and not is_in_roadmap(lines, at) {
      parted.push(Line {
        ..line,
        text: "# {label}",
        is_run_in: true,
        has_gap_above: true,
        end: line.end - word_count(rest),
      })

      parted.push(Line { ..line, text: rest, has_gap_above: false })
    } else {
      parted.push(line)
    }
  }

  parted
}

fn run_in_label(line: Line) -> (Str, Str)? {
  (label, some(after)) = line.text.cut(':') else return none
  rest = after.trim_prefix("**").trim()
  words = leads.lower_words(label)
  if line.rules.speaks_lead_words() and leads.of_run_in(label) == :remark { return none }
  is_label = is_stock_title(words.join(" "), line.rules)
    or words is ["introduction"]
    or leads.is_point_title(words)
  is_bold = label.starts_with("**") and (label.ends_with("**") or after.starts_with("**"))
  has_sentence = not sentences.finished(rest, line.rules).is_empty() or line.ends_with_source()
  if (is_label or is_bold) and has_sentence { (label, rest) } else { none }
}

// A run of lines such as "Point one: cost." lists the sections, and doesn't begin them. A line
// such as "**Claim:** It is dear." is part of an argument.
fn is_in_roadmap(lines: [Line], at: Int) -> Bool {
  is_entry(lines, at) and (is_entry(lines, at - 1) or is_entry(lines, at + 1))
}

fn is_entry(lines: [Line], at: Int) -> Bool {
  line = lines.get(at) else return false
  (label, _) = run_in_label(line) else return false
  not Heading(label, line.rules).is_label()
    and sentences.split(line.text, rules: line.rules).size == 1
}
