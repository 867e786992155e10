// A draft's lines, as the editions before the sixth read them.
import unicode
import ../../spoken/citations
import ../../spoken/figures
import ../edition { Edition }
import ../headings { Heading }
import ../leads
import ../lists
import ../pasted { Line, Row, inside }
import ../run_ins { RunIn }
import ../shapes { Shape }
import ./stops

// Emphasis hid a direction, and a fraction such as "½" was a divider if it stood alone.
pub fn row_of(text: Str, edition: Edition) -> Row {
  if edition.has(:directions) and is_stage_direction(text, edition) { return :direction(text) }
  if not pasted.has_letter_or_digit(text) { return :gap }
  :line(if edition.has(:all_bullets) { lists.with_plain_bullet(text) } else { text })
}

fn is_stage_direction(text: Str, edition: Edition) -> Bool {
  if edition.has(:square_directions) { return pasted.is_stage_direction(text) }
  (inside(text, '(', ')') else inside(text, '[', ']')) is some(words)
    and not stops.has_final_stop(unicode.trim(words), edition)
}

// "Point taken:" began a section, and a conclusion did so only by that name.
pub fn run_in_of(text: Str, edition: Edition) -> RunIn? {
  halves = try run_ins.halves_of(text)
  words = leads.lower_words(halves.title)
  is_heading = halves.is_bold
    or leads.is_point_title(words)
    or words is ["introduction" | "rebuttal" | "conclusion"]
  if not is_heading { return none }
  if stops.finished(halves.rest, edition).is_empty() and not ends_with_source(text, edition) {
    return none
  }

  could_be_entry =
    not heading_of(halves.title, edition).is_label() and stops.split(text, edition).size == 1
  RunIn { halves, could_be_entry }
}

fn ends_with_source(text: Str, edition: Edition) -> Bool {
  edition.has(:named_sources) and citations.ends_with_named_source(text)
}

// Of the stock titles, only Rebuttal and Conclusion were known.
pub fn heading_of(text: Str, edition: Edition, is_run_in: Bool = false) -> Heading {
  var heading = Heading(text, is_run_in: is_run_in)
  lower = heading.title.lower_ascii()
  heading.is_stock = lower is "rebuttal" | "conclusion"
  if not edition.has(:labels) and (heading.is_label() or lower.starts_with("sub point")) {
    heading.role = :plain
  }

  heading
}

pub fn shapes_of(lines: [Line], edition: Edition) -> List<Shape> {
  List.filled_by(lines.size, at => {
    (line, text) = (lines[at], lines[at].text[..])
    has_final_stop = stops.has_final_stop(text, edition) or ends_with_source(text, edition)
    Shape {
      line,
      has_final_stop,
      looks_like_heading: not has_final_stop and looks_like_heading(lines, at, edition),
      says_continued: edition.has(:continuations) and shapes.says_continued(text),
      starts_with_minus: edition.has(:all_bullets) and figures.starts_with_minus(text),
      is_sign_off: at + 1 == lines.size
        and not (edition.has(:unwritten_sections) and heading_of(text, edition).is_unmistakable()),
    }
  })
}

// "Example" led into the next line, and "Point taken" named a point.
fn looks_like_heading(lines: [Line], at: Int, edition: Edition) -> Bool {
  if shapes.runs_on(lines, at) { return false }
  text = lines[at].text
  words = shapes.words_of(text)
  names_point = leads.mentions_point(words)
  not shapes.is_worded_as_speech(text, words)
    and shapes.is_short(lines, at, words, names_point)
    and (names_point or not shapes.holds_a_sentence(stops.finished(text, edition)))
}
