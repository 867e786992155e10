// A draft's lines, as the editions before the sixth read them.
import ../../spoken/figures
import ../edition { Edition }
import ../headings { Heading }
import ../leads
import ../pasted { Line }
import ../sentences
import ../shapes { Shape }

pub fn shapes_of(lines: [Line], edition: Edition) -> List<Shape> {
  List.filled_by(lines.size, at => {
    (line, text) = (lines[at], lines[at].text[..])
    has_final_stop = line.has_final_stop()
    Shape {
      line,
      has_final_stop,
      looks_like_heading: not has_final_stop and looks_like_heading(lines, at, edition),
      says_continued: edition.has_continuations() and shapes.says_continued(text),
      starts_with_minus: edition.knows_all_bullets() and figures.starts_with_minus(text),
      is_sign_off: at + 1 == lines.size
        and not (edition.has_unwritten_sections() and Heading(text, edition).is_unmistakable()),
    }
  })
}

// "Example" led into the next line, and "Point taken" named a point.
fn looks_like_heading(lines: [Line], at: Int, edition: Edition) -> Bool {
  if shapes.runs_on(lines, at) { return false }
  text = lines[at].text
  words = shapes.words_of(text)
  names_point = leads.mentions_point(words)
  not shapes.is_worded_as_speech(text, words)
    and shapes.is_short(lines, at, words, names_point)
    and (names_point or not shapes.holds_a_sentence(sentences.finished(text, edition)))
}
