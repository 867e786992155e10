import json
import ../picking { pick }
import ./helpers { Scraps, jumble }
import ./holding
import ./layout

fn struck_by(text: Str, section: Int, before: List<Int> = []) -> List<Int> {
  toggled(
    Draft { text, cuts: Cuts { positions: before } },
    layout.read(text),
    section,
  ).cuts.positions
}

fn offers(text: Str, struck: List<Int>) -> List<Offer?> {
  speech = layout.read(text)
  List.filled_by(speech.sections.size, at => offer(speech, Cuts { positions: struck }, at))
}

const nested = "Hi.\n# Cost\n## Fares\nUp.\n[POI]\n### Buses\nFew.\n## Fees\nHigh.\n# Law\nBad."

test "a section is struck with its subheadings, however deep, and nothing after them" {
  expect [0, 1, 2, 3, 4, 5].map(section => struck_by(nested, section))
    == [[0].list(), [1, 2, 3, 4], [1, 2, 3], [3], [4], [5]]
}

test "what's struck by hand isn't struck twice, and comes back once that's all there is" {
  expect struck_by(nested, 1, before: [5, 3]) == [5, 3, 1, 2, 4]
  expect struck_by(nested, 1, before: [5, 3, 1, 2, 4, 0]) == [5, 0]
}

test "a section can be struck for as long as even a POI stands in it" {
  expect offers(nested, [1, 3, 4])[1..5] == [some(Offer.strike), :strike, :restore, :restore]
  expect offers(nested, [1, 2, 3, 4])[1..3] == [some(Offer.restore), :restore]
}

test "nothing is offered where there's no sentence or hold" {
  expect offers("", []) == [none]
  expect offers("Hi.\n# Cost\n## Fares\n[Look up]\n# Law\n[POI]", [])
    == [some(Offer.strike), none, none, :strike]
}

test "a continuation goes with its section only if it comes straight after it" {
  expect struck_by("Hi.\nCost\nUp.\nCost (continued)\nHigh.\nLaw\nBad.", 1) == [1, 2]
  apart = "Hi.\nCost\nUp.\nLaw\nBad.\nCost (continued)\nHigh."
  expect [1, 2, 3].map(section => struck_by(apart, section)) == [[1].list(), [2], [3]]
}

// This goes by the headings' depths, a section at a time.
fn lines_under(speech: Speech, top: Int) -> List<Int> {
  var lines = List<Int>()
  for position, section in speech.sections[top..] {
    if position > 0 and section.depth <= speech.sections[top].depth { break }
    for at in section.from..section.to { lines.push(at) }
  }

  lines
}

test "the button does what a click on each of the section's lines would, in any draft" (
  scraps: Scraps,
  struck: List<Bool>,
) {
  var draft = Draft { text: jumble(scraps) }
  speech = layout.read(draft.text)
  draft.rulings["Cost"] = :section(speech.sections.size - 1)
  for at in 0..speech.sentences.size {
    if struck.get(at) == true { draft.cuts.positions.push(at) }
  }

  for section in 0..speech.sections.size {
    lines = lines_under(speech, section)
    standing = lines.filter(at => not draft.cuts.has(at))
    var clicked = copy draft
    for at in if standing.is_empty() { lines } else { standing } {
      clicked.cuts = clicked.cuts.toggled(at)
    }

    at_once = toggled(draft, speech, section)
    expect Draft { ..at_once, cuts: Cuts { positions: at_once.cuts.positions } } == clicked
  }
}

// The model is a page of lines that carry their own cuts, each with the step at which a heading's
// button made it. A line with a depth is a heading.
data Line { text: Text, depth: Int? = none, is_struck: Bool = false, step: Int? = none }
type Step = click(u8) | button(u8) | insert(u8) | reword(u8) | add_hold(u8) | reload
type Steps = List<Step> where it.size <= 24

fn written(lines: [Line]) -> Text { lines.map(line => line.text).join("\n") }

fn rows(lines: [Line], are_headings: Bool) -> List<Int> {
  List
    .filled_by(lines.size, row => row)
    .filter(row => (lines[row].depth is not none) == are_headings)
}

fn press_button(edit lines: List<Line>, heading: Int, step: Int) {
  end = rows(lines, true).first_where(row => {
    row > heading and (lines[row].depth else 0) <= (lines[heading].depth else 0)
  }) else lines.size

  under = rows(lines, false).filter(row => heading < row < end)
  is_striking = under.any(row => not lines[row].is_struck)
  latest = under.filter_map(row => lines[row].step).max()
  for row in under {
    edit line = lines[row]
    if is_striking {
      if not line.is_struck { (line.is_struck, line.step) = (true, step) }
    } else if latest is none or line.step == latest {
      (line.is_struck, line.step) = (false, none)
    }
  }
}

test "Restore section knows the latest click through edits, new holds and reloads" (steps: Steps) {
  var lines = "# Hi\nHi.\n{nested.trim_prefix("Hi.\n")}".lines()
    .map(text => Line { text, depth: if text.starts_with("#") { text.count("#") } else { none } })

  var draft = Draft { text: written(lines) }
  for count, step in steps {
    (headings, said) = (rows(lines, true), rows(lines, false))
    match step {
      :click(at) => {
        edit line = lines[pick(said, at)]
        (line.is_struck, line.step) = (not line.is_struck, none)
        draft.cuts = draft.cuts.toggled(Int(at) % said.size)
      }
      :button(at) => {
        press_button(edit lines, pick(headings, at), count)
        draft = toggled(draft, layout.read(draft.text), Int(at) % headings.size)
      }
      :insert(at) => {
        lines.insert(pick(said, at), Line { text: "It is {count}." })
        draft = draft.revised(written(lines))
      }
      :reword(at) => {
        row = pick(said, at)
        if lines[row].text.starts_with("[") { continue }
        lines[row] = Line { text: "It is {count}." }
        draft = draft.revised(written(lines))
      }
      :add_hold(at) => {
        section = Int(at) % headings.size
        lines.insert(headings.get(section + 1) else lines.size, Line { text: "[Live 1:00]" })
        draft = holding.added(draft, section, :live)
      }
      :reload => draft = json.decode<Draft>(json.encode(draft))
    }

    for at, row in rows(lines, false) { expect draft.cuts.has(at) == lines[row].is_struck }
  }
}
