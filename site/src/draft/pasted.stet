// Tidies a pasted draft into lines, with each heading on one of its own.
import unicode
import ./sentences { has_final_stop }

// A line that isn't blank. The first line counts as having a gap above it.
pub data Line { text: Text, has_gap_above: Bool }

pub fn lines_of(draft: Str) -> List<Line> {
  var lines = List<Line>(), has_gap_above = true
  for line in draft.lines() {
    text = unicode.trim(line).replace("\t", " ")

    // A divider, such as "---" or "* * *", is as good as a blank line.
    is_gap = not text.char_list().any(c => unicode.is_letter(c) or c.is_digit())
    if not is_gap { lines.push(Line { text, has_gap_above }) }
    has_gap_above = is_gap
  }

  with_labels_set_apart(lines)
}

// Turns "Rebuttal: They are wrong." into a heading and a sentence.
fn with_labels_set_apart(lines: [Line]) -> List<Line> {
  var parted = List<Line>()
  for at, line in lines {
    if run_in_label(line.text) is some((label, rest)) and not is_in_roadmap(lines, at) {
      parted.push(Line { text: "# {label}", has_gap_above: true })
      parted.push(Line { text: rest, has_gap_above: false })
    } else {
      parted.push(line)
    }
  }

  parted
}

fn run_in_label(text: Str) -> (Str, Str)? {
  (label, some(after)) = text.cut(':') else return none
  rest = after.trim_prefix("**").trim()
  words = label.lower_ascii().words().list().map(word => "{word}")
  is_label = words is ["rebuttal" | "conclusion" | "introduction"]
    | ["point" | "argument" | "contention", _]
    | ["first" | "second" | "third", "point" | "argument"]
  is_bold = label.starts_with("**") and (label.ends_with("**") or after.starts_with("**"))
  has_sentence = sentences.split(rest).any(sentence => has_final_stop(sentence))
  if (is_label or is_bold) and has_sentence { (label, rest) } else { none }
}

// A run of lines such as "Point one: cost." lists the sections, and doesn't begin them.
fn is_in_roadmap(lines: [Line], at: Int) -> Bool {
  is_entry(lines, at) and (is_entry(lines, at - 1) or is_entry(lines, at + 1))
}

fn is_entry(lines: [Line], at: Int) -> Bool {
  line = lines.get(at) else return false
  run_in_label(line.text) is not none and sentences.split(line.text).size == 1
}
