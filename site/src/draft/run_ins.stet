// Gives a line of its own to a heading that runs into its paragraph, as in "Rebuttal: They err."
import ../spoken/citations
import ./headings { Heading, is_stock_title }
import ./leads
import ./pasted { Line, word_count }
import ./sentences

// The words before and after a line's first colon.
pub data Halves { title: Text, rest: Text, is_bold: Bool }

// A line that could be an entry in a roadmap is one sentence, and isn't a step of an argument, as
// "**Claim:** It is dear." is.
pub data RunIn { halves: Halves, could_be_entry: Bool }

pub fn halves_of(text: Str) -> Halves? {
  (title, some(after)) = text.cut(':') else return none
  is_bold = title.starts_with("**") and (title.ends_with("**") or after.starts_with("**"))
  Halves { title, rest: after.trim_prefix("**").trim(), is_bold }
}

pub fn run_in_of(text: Str) -> RunIn? {
  halves = try halves_of(text)
  is_heading = match leads.of_run_in(halves.title) {
    :point => true
    :remark => false
    :ordinary => halves.is_bold or names_part(halves.title)
  }

  if not is_heading { return none }
  if sentences.finished(halves.rest).is_empty() and not citations.ends_with_named_source(text) {
    return none
  }

  could_be_entry = not Heading(halves.title).is_label() and sentences.split(text).size == 1
  RunIn { halves, could_be_entry }
}

fn names_part(title: Str) -> Bool {
  lower = leads.lower_words(title).join(" ")
  lower == "introduction" or is_stock_title(lower)
}

// Keeps the bold words on these rows from being set apart.
pub fn with_stress(take lines: List<Line>, rows: [Int]) -> List<Line> {
  for edit line in lines {
    if line.text.starts_with("**") and rows.has(line.row) {
      (line.is_stressed, line.has_gap_above) = (true, true)
    }
  }

  lines
}

pub fn set_apart(lines: [Line], find: fn(Str) -> RunIn?) -> List<Line> {
  found = lines.map(line => find(line.text))
  var parted = List<Line>()
  for at, line in lines {
    if found[at] is some(run_in) and not line.is_stressed and not is_in_roadmap(found, at) {
      Halves { title, rest, .. } = run_in.halves
      parted.push(Line {
        ..line,
        text: "# {title}",
        is_run_in: true,
        has_gap_above: true,
        end: line.end - word_count(rest),
      })

      parted.push(Line { ..line, text: rest, has_gap_above: false })
    } else {
      parted.push(line)
    }
  }

  parted
}

// A run of lines such as "Point one: cost." lists the sections, and doesn't begin them.
fn is_in_roadmap(found: [RunIn?], at: Int) -> Bool {
  is_entry(found, at) and (is_entry(found, at - 1) or is_entry(found, at + 1))
}

fn is_entry(found: [RunIn?], at: Int) -> Bool {
  found.get(at) is some(some(run_in)) and run_in.could_be_entry
}
