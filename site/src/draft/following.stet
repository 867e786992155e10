// Moves the coach's marks from a speech to its edited version.
import ../timing/cuts { Cuts }
import ./draft { Ruling }
import ./places
import ./speech { Speech }

// Nothing is struck but words that the coach struck, and a sentence with no twin stays struck.
pub spec fn cuts_follow(cuts: Cuts, before: Speech, moved: Cuts, after: Speech) -> Bool {
  none_strays = every to in moved.positions {
    any from in cuts.positions { is_same_sentence(before, from, after, to) }
  }

  none_is_lost = every from in cuts.positions {
    every to in 0..after.sentences.size {
      if is_same_sentence(before, from, after, to)
          and is_lone_sentence(before, from)
          and is_lone_sentence(after, to) {
        moved.has(to)
      }
    }
  }

  none_strays and none_is_lost
}

spec fn is_same_sentence(before: Speech, from: Int, after: Speech, to: Int) -> Bool {
  0 <= from < before.sentences.size
    and 0 <= to < after.sentences.size
    and before.sentences[from].text() == after.sentences[to].text()
}

spec fn is_lone_sentence(speech: Speech, position: Int) -> Bool {
  every at in 0..speech.sentences.size {
    at == position or not is_same_sentence(speech, at, speech, position)
  }
}

pub fn moved_cuts(cuts: Cuts, before: Speech, after: Speech) -> Cuts {
  claim cuts_follow(cuts, before, result, after)

  (from, to) = (places.of_sentences(before), places.of_sentences(after))
  cuts.moved(at => places.follow(from, to, at))
}

pub spec fn rulings_follow(
  rulings: Map<Text, Ruling>,
  before: Speech,
  moved: Map<Text, Ruling>,
  after: Speech,
) -> Bool {
  every wording: Text {
    ruling_follows(rulings.get(wording), before, moved.get(wording), after)
  }
}

// A link goes to a section with the same title. It's given up only if that title is gone or has a
// twin, and no other ruling changes.
spec fn ruling_follows(ruling: Ruling?, before: Speech, moved: Ruling?, after: Speech) -> Bool {
  some(:section(from)) = ruling else return moved == ruling
  if moved is some(:section(to)) { return is_same_title(before, from, after, to) }
  moved == Ruling.automatic and not any to in 0..after.sections.size {
    is_same_title(before, from, after, to)
      and is_lone_title(before, from)
      and is_lone_title(after, to)
  }
}

spec fn is_same_title(before: Speech, from: Int, after: Speech, to: Int) -> Bool {
  0 <= from < before.sections.size
    and 0 <= to < after.sections.size
    and before.sections[from].title() == after.sections[to].title()
}

spec fn is_lone_title(speech: Speech, position: Int) -> Bool {
  every at in 0..speech.sections.size {
    at == position or not is_same_title(speech, at, speech, position)
  }
}

pub fn moved_rulings(
  rulings: Map<Text, Ruling>,
  before: Speech,
  after: Speech,
) -> Map<Text, Ruling> {
  claim rulings_follow(rulings, before, result, after)

  (from, to) = (places.of_sections(before), places.of_sections(after))
  var moved = rulings
  for wording, ruling in rulings {
    invariant every other: Text {
      if _rest.has(other) {
        moved.get(other) == rulings.get(other)
      } else {
        ruling_follows(rulings.get(other), before, moved.get(other), after)
      }
    }

    :section(position) = ruling else continue
    moved[wording] = places.follow(from, to, position).map(at => Ruling.section(at)) else :automatic
  }

  moved
}
