import ./helpers { Scraps, jumble_with_holds }
import ./layout

fn struck_by(text: Str, section: Int, before: List<Int> = []) -> List<Int> {
  toggled(
    Draft { text, cuts: Cuts { positions: before } },
    layout.read(text),
    section,
  ).cuts.positions
}

fn offers(text: Str, struck: List<Int>) -> List<Offer?> {
  speech = layout.read(text)
  List.filled_by(speech.sections.size, at => offer(speech, Cuts { positions: struck }, at))
}

const nested = "Hi.\n# Cost\n## Fares\nUp.\n[POI]\n### Buses\nFew.\n## Fees\nHigh.\n# Law\nBad."

test "a section is struck with its subheadings, however deep, and nothing after them" {
  expect [0, 1, 2, 3, 4, 5].map(section => struck_by(nested, section))
    == [[0].list(), [1, 2, 3, 4], [1, 2, 3], [3], [4], [5]]
}

test "what's struck already isn't struck twice, and comes back with the rest" {
  expect struck_by(nested, 1, before: [5, 3]) == [5, 3, 1, 2, 4]
  expect struck_by(nested, 1, before: [5, 3, 1, 2, 4, 0]) == [5, 0]
}

test "a section can be struck for as long as even a POI stands in it" {
  expect offers(nested, [1, 3, 4])[1..5] == [some(Offer.strike), :strike, :restore, :restore]
  expect offers(nested, [1, 2, 3, 4])[1..3] == [some(Offer.restore), :restore]
}

test "nothing is offered where there's no sentence or hold" {
  expect offers("", []) == [none]
  expect offers("Hi.\n# Cost\n## Fares\n[Look up]\n# Law\n[POI]", [])
    == [some(Offer.strike), none, none, :strike]
}

test "a continuation goes with its section only if it comes straight after it" {
  expect struck_by("Hi.\nCost\nUp.\nCost (continued)\nHigh.\nLaw\nBad.", 1) == [1, 2]
  apart = "Hi.\nCost\nUp.\nLaw\nBad.\nCost (continued)\nHigh."
  expect [1, 2, 3].map(section => struck_by(apart, section)) == [[1].list(), [2], [3]]
}

// This goes by the headings' depths, a section at a time.
fn lines_under(speech: Speech, top: Int) -> List<Int> {
  var lines = List<Int>()
  for position, section in speech.sections[top..] {
    if position > 0 and section.depth <= speech.sections[top].depth { break }
    for at in section.from..section.to { lines.push(at) }
  }

  lines
}

test "the button does what a click on each of the section's lines would, in any draft" (
  scraps: Scraps,
  struck: List<Bool>,
) {
  var draft = Draft { text: jumble_with_holds(scraps) }
  speech = layout.read(draft.text)
  draft.rulings["Cost"] = :section(speech.sections.size - 1)
  for at in 0..speech.sentences.size {
    if struck.get(at) == true { draft.cuts.positions.push(at) }
  }

  for section in 0..speech.sections.size {
    lines = lines_under(speech, section)
    standing = lines.filter(at => not draft.cuts.has(at))
    var clicked = copy draft
    for at in if standing.is_empty() { lines } else { standing } {
      clicked.cuts = clicked.cuts.toggled(at)
    }

    expect toggled(draft, speech, section) == clicked
  }
}
