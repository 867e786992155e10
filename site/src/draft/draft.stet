// A draft as the coach has it: the student's text, and her own marks on it.
import json { Json }
import ../promises/finding { Promise }
import ../promises/matching { Link }
import ../timing/cuts { Cuts }
import ./following { cuts_follow, moved_cuts, moved_rulings, rulings_follow }
import ./layout
import ./speech { Speech }

// What the coach has said about which section delivers a promise.
pub type Ruling = automatic | section(Int) | no_section
pub Ruling is Json

// The rulings are kept by their promises' wordings. The marks of a draft that version 1 saved have
// to be moved by `old_marks` before they're used.
pub data Draft {
  text: Text,
  cuts: Cuts = Cuts {},
  rulings: Map<Text, Ruling> = Map(),
  has_old_marks: Bool = false,
}

pub Draft is Json {
  is_saved = true

  // The marks are positions, so this has to rise whenever the same text gives different ones.
  version = 2
  fn upgrade(take old: DraftV1) -> Draft {
    Draft { text: old.text, cuts: old.cuts, rulings: old.rulings, has_old_marks: true }
  }
}

data DraftV1 { text: Text, cuts: Cuts = Cuts {}, rulings: Map<Text, Ruling> = Map() }
pub DraftV1 is Json

pub fn Draft.ruling_on(self, wording: Str) -> Ruling { @rulings.get(wording) else :automatic }

// Each promise's link, where a ruling overrides the match that was found.
pub fn Draft.links(self, speech: Speech, promises: [Promise]) -> List<Link?> {
  claim result.size == promises.size

  // This holds whatever was saved, even a ruling that's meant for another text.
  claim every chosen in result {
    if chosen is some(link) { 0 <= link.section < speech.sections.size }
  }

  // The coach has the last word, unless her section isn't there.
  claim every i, promise in promises {
    match @ruling_on(promise.wording) {
      :section(section) if 0 <= section < speech.sections.size => result[i]
        == Link { section, reason: :by_hand }
      :no_section => result[i] is none
      else => result[i] == matching.links(speech, promises)[i]
    }
  }

  found = matching.links(speech, promises)
  List.filled_by(promises.size, at => match @ruling_on(promises[at].wording) {
    :section(section) if 0 <= section < speech.sections.size =>
      some(Link { section, reason: :by_hand })
    :no_section => none
    else => found[at]
  })
}

// The draft with its text edited. Each mark follows its sentence or heading, unless that's changed.
pub fn Draft.revised(self, text: Str) -> Draft {
  claim result.text == text and not result.has_old_marks
  claim cuts_follow(@cuts, layout.read(@text), result.cuts, layout.read(text))
  claim rulings_follow(@rulings, layout.read(@text), result.rulings, layout.read(text))

  (before, after) = (layout.read(@text), layout.read(text))
  Draft {
    text,
    cuts: moved_cuts(@cuts, before, after),
    rulings: moved_rulings(@rulings, before, after),
  }
}
