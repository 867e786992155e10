import ./draft/draft { Draft }
import ./draft/layout
import ./promises/finding

// The promise can be linked to a section that's above it, around it or below it.
const promised_once =
  "# Ban cars\nIt is so.\n# Roadmap\nFirst, cost.\n# Cost\nIt is not so. It is.\n## Proof\nYes."

const promised_twice =
  "# Ban cars\nFirst, cost is key.\n# Roadmap\nFirst, cost.\n# Cost\nIt is not. No.\n## Proof\nYes."

const with_holds = "# Ban cars\n[POI 2s]\n# Roadmap\nFirst, cost.\n# Cost\nIt is not so.\n[POI 1s]\n## Proof\n[Live 3s]"

const sentence_count = 5

fn is_struck(bits: Int, sentence: Int) -> Bool { ((bits >> sentence) & 1) == 1 }

test "a point can be saved exactly when some further cut gets it heard and keeps its promise" {
  text = each(promised_once, promised_twice, with_holds)
  (section, limit) = (each(0..4), each(1..13))
  speech = layout.read(text)
  promises = finding.promises(speech)
  expect speech.sentences.size == sentence_count

  // There's a form for each set of cuts, whose bits are its position.
  forms = List.filled_by(1 << sentence_count, bits => {
    var marked = Draft { text }
    marked.rulings["Cost"] = :section(section)
    for at in 0..sentence_count {
      if is_struck(bits, at) { marked.cuts.positions.push(at) }
    }

    adjudication.judge(marked, speech, promises, pace.Pace { tenths: 1400 }, limit)
  })

  for bits, form in forms {
    if form.is_withdrawn(form.points[0]) { continue }
    var is_possible = false
    for more, after in forms {
      if (more & bits) == bits and after.tally().heard == 1 { is_possible = true }
    }

    expect can_be_saved(form, form.points[0]) == is_possible
  }
}
