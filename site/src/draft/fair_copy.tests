import random
import ../picking { pick }
import ../spoken/figures
import ./helpers { Pick, Scraps, jumble }
import ./layout

const draft = "Hello. I have:\n- One.\n- Two.\n\n# Cost\n\nDear. Very dear.\n\nSad. Very sad."

fn without(struck: List<Int>) -> Text { write(layout.read(draft), Cuts { positions: struck }) }

expect without([]) == draft
expect without([0, 2, 6]) == "I have:\n- Two.\n\n# Cost\n\nDear. Very dear.\n\nVery sad."
expect without([4, 5, 6, 7]) == "Hello. I have:\n- One.\n- Two."

test "a heading stays for as long as anything under it does" {
  speech = layout.read("Hi.\nLaw\nBad.\nSubpoint A\nSad.\nSubpoint B\nMad.")
  (struck, expected) = each(
    ([1, 2].list(), "Hi.\n\n# Law\n\n## Subpoint B\n\nMad."),
    ([2, 3].list(), "Hi.\n\n# Law\n\nBad."),
    ([1, 2, 3].list(), "Hi."),
  )
  expect write(speech, Cuts { positions: struck }) == expected
}

test "a stage direction keeps its place, unless that's inside a sentence" {
  directed =
    "[Stand]\nI have:\n(count)\n- One.\n(sip)\n\n# Cost\n\n[Frown]\nDear.\n(pause)\nso dear.\n[Sit]"
  expect write(layout.read(directed), Cuts {}) == directed
  expect write(layout.read("Hi. We paid\n(pause)\ntwice."), Cuts {})
    == "Hi.\n(pause)\nWe paid twice."
}

test "every stage direction is in the copy, whatever is cut" (picks: List<Pick>, struck: List<u8>) {
  speech = layout.read(jumble(picks))
  copied = layout.read(write(speech, Cuts { positions: struck.map(at => Int(at) % 8) }))
  expect copied.directions.map(it => it.text) == speech.directions.map(it => it.text)
}

test "a stage direction doesn't climb above the sentences that end before it" {
  wrapped = "Hi. We paid\n(pause)\ntwice. We will\n[Look at the judges]\npay again."
  expect write(layout.read(wrapped), Cuts {})
    == "Hi.\n(pause)\nWe paid twice.\n[Look at the judges]\nWe will pay again."
  expect write(layout.read("Hi.\n[Sit]\nRebuttal:It is not."), Cuts {})
    == "Hi.\n[Sit]\n\n# Rebuttal\n\nIt is not."
}

test "just the standing holds are in the copy, and they're still holds" (
  scraps: Scraps,
  struck: List<u8>,
) {
  speech = layout.read(jumble(scraps))
  cuts = Cuts { positions: struck.first_items(4).map(at => Int(at) % 8) }
  var standing = List<Text>()
  for at, sentence in speech.sentences {
    if sentence.is_hold() and not cuts.has(at) { standing.push(sentence.text()) }
  }

  copied = layout.read(write(speech, cuts))
  expect copied.sentences.filter(it => it.is_hold()).map(it => it.text()) == standing
}

test "a section with only a POI keeps its heading" {
  held = "Hi.\n\n# Cost\n\n[POI]\n\n# Law\n\nNo."
  expect write(layout.read(held), Cuts {}) == held
}

// A figure could stand at each _.
const spoken_lines: List<Text> = [
  "The fare is paid by all who are over the age of _. They pay the most.",
  "_. That is how many now walk.",
  "We asked _, and _ said no.",
  "The young (those aged eleven to _) pay it too.",
  "- Fares rose by _. Fees rose.",
  "It is what we get for a day and ½.",
]

// A passage has a numbered heading, and may end with a list that starts from 1 or from 3.
data Passage { lines: Picks, has_list: Bool, is_list_resumed: Bool }
type Picks = List<u8> where it.size <= 4
type Passages = List<Passage> where it.size <= 4

// The draft, and the words that are said in it. No two of its figures are neighbors, though one may
// be a heading's.
fn wrapped_at_figures(passages: [Passage], edit rng: random.Rng) -> (Text, List<Text>) {
  var text = "Hello.", said: List<Text> = ["Hello."], figure = 6
  for at, passage in passages {
    text.add("\n\n{7 + 4 * at}. Cost\nListen.")
    said.push("Listen.")
    for drawn in passage.lines {
      for count, written in pick(spoken_lines, drawn).split(' ').list() {
        word = written.replace("_", "{figure}")
        if word != written { figure += 2 }
        is_wrapped = count > 3 and figures.is_in(word) and rng.below(4) > 0
        text.add(if count == 0 or is_wrapped { "\n{word}" } else { " {word}" })
        if word != "-" { said.push(word) }
      }
    }

    if passage.has_list {
      first = if passage.is_list_resumed { 3 } else { 1 }
      text.add("\n{first}. Yes.\n{first + 1}. No.")
      said += ["Yes.", "No."]
    }
  }

  (text, said)
}

test "every word and figure is timed and copied, wherever a line wraps" (
  passages: Passages,
  seed: u32,
) {
  var rng = random.new(Int(seed))
  (text, said) = wrapped_at_figures(passages, edit rng)
  speech = layout.read(text)
  timed = speech.sentences.flat_map(it => it.phrases).filter(phrase => phrase.beats > 0)
  expect timed.map(phrase => "{phrase.text.trim()}").join(" ") == said.join(" ")
  copied = write(speech, Cuts {}).lines().filter(line => line != "" and not line.starts_with("#"))
  expect copied.map(line => line.trim_prefix("- ")).join(" ") == said.join(" ")
}
