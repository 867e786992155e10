// A draft as the coach has it: the student's text, and her own marks on it.
import json { Json }
import ../timing/cuts { Cuts }
import ./layout

pub data Draft { text: Text, cuts: Cuts = Cuts {} }
pub Draft is Json

// The draft with its text edited. Each mark follows its sentence, unless that was changed.
pub fn Draft.revised(self, text: Str) -> Draft {
  (before, after) = (layout.read(@text), layout.read(text))
  sentences = moves(before.sentences.map(it => it.text()), after.sentences.map(it => it.text()))
  Draft { text, cuts: Cuts { positions: @cuts.positions.filter_map(at => sentences.get(at)) } }
}

// Maps each text's old position to its new one. A text that has gained or lost a twin is left out,
// since there's no telling which of them it is.
fn moves(before: [Text], after: [Text]) -> Map<Int, Int> {
  destinations = positions(after)
  var found = Map<Int, Int>()
  for text, from in positions(before) {
    to = destinations.get(text) else continue
    if to.size != from.size { continue }
    for twin, position in from { found[position] = to[twin] }
  }

  found
}

fn positions(texts: [Text]) -> Map<Text, List<Int>> {
  var found = Map<Text, List<Int>>()
  for at, text in texts { found.get_or_insert(text, []).push(at) }
  found
}
