// A draft as the coach has it: the student's text, and her own marks on it.
import json { Json }
import ../promises/finding { Promise }
import ../promises/matching { Link }
import ../timing/cuts { Cuts }
import ./edition { Edition }
import ./following { cuts_follow, moved_cuts, moved_rulings, rulings_follow }
import ./layout
import ./speech { Speech }

// What the coach has said about which section delivers a promise.
pub type Ruling = automatic | section(Int) | no_section
pub Ruling is Json

// The rulings are kept by their promises' wordings. If a draft has an `old_edition`, its marks have
// to be moved by `old/marks` before they're used.
pub data Draft {
  text: Text,
  cuts: Cuts = Cuts {},
  rulings: Map<Text, Ruling> = Map(),
  old_edition: Edition? = none,
}

pub Draft is Json {
  is_saved = true

  // The marks are positions, so whenever the same text gives different ones, this has to rise and
  // there has to be a new `Edition`.
  version = 6
  fn upgrade(take old: DraftV5) -> Draft {
    old_edition = old.old_edition else Edition.fifth
    Draft { text: old.text, cuts: old.cuts, rulings: old.rulings, old_edition }
  }
}

data DraftV5 {
  text: Text,
  cuts: Cuts = Cuts {},
  rulings: Map<Text, Ruling> = Map(),
  old_edition: Edition? = none,
}

pub DraftV5 is Json {
  version = 5
  fn upgrade(take old: DraftV4) -> DraftV5 {
    old_edition = old.old_edition else Edition.fourth
    DraftV5 { text: old.text, cuts: old.cuts, rulings: old.rulings, old_edition }
  }
}

data DraftV4 {
  text: Text,
  cuts: Cuts = Cuts {},
  rulings: Map<Text, Ruling> = Map(),
  old_edition: Edition? = none,
}

pub DraftV4 is Json {
  version = 4
  fn upgrade(take old: DraftV3) -> DraftV4 {
    old_edition = old.old_edition else Edition.third
    DraftV4 { text: old.text, cuts: old.cuts, rulings: old.rulings, old_edition }
  }
}

data DraftV3 {
  text: Text,
  cuts: Cuts = Cuts {},
  rulings: Map<Text, Ruling> = Map(),
  old_edition: Edition? = none,
}

pub DraftV3 is Json {
  version = 3
  fn upgrade(take old: DraftV2) -> DraftV3 {
    old_edition = if old.has_old_marks { Edition.first } else { Edition.second }
    DraftV3 { text: old.text, cuts: old.cuts, rulings: old.rulings, old_edition }
  }
}

data DraftV2 {
  text: Text,
  cuts: Cuts = Cuts {},
  rulings: Map<Text, Ruling> = Map(),
  has_old_marks: Bool = false,
}

pub DraftV2 is Json {
  version = 2
  fn upgrade(take old: DraftV1) -> DraftV2 {
    DraftV2 { text: old.text, cuts: old.cuts, rulings: old.rulings, has_old_marks: true }
  }
}

data DraftV1 { text: Text, cuts: Cuts = Cuts {}, rulings: Map<Text, Ruling> = Map() }
pub DraftV1 is Json

pub fn Draft.ruling_on(self, wording: Str) -> Ruling { @rulings.get(wording) else :automatic }

// Each promise's link, where a ruling overrides the match that was found.
pub fn Draft.links(self, speech: Speech, promises: [Promise]) -> List<Link?> {
  claim result.size == promises.size

  // This holds whatever was saved, even a ruling that's meant for another text.
  claim every chosen in result {
    if chosen is some(link) { 0 <= link.section < speech.sections.size }
  }

  // The coach has the last word, unless her section isn't there.
  claim every i, promise in promises {
    match @ruling_on(promise.wording) {
      :section(section) if 0 <= section < speech.sections.size => result[i]
        == Link { section, reason: :by_hand }
      :no_section => result[i] is none
      else => result[i] == matching.links(speech, promises)[i]
    }
  }

  found = matching.links(speech, promises)
  List.filled_by(promises.size, at => match @ruling_on(promises[at].wording) {
    :section(section) if 0 <= section < speech.sections.size =>
      some(Link { section, reason: :by_hand })
    :no_section => none
    else => found[at]
  })
}

// The draft with its text edited. Each mark follows its sentence or heading, unless that's changed.
pub fn Draft.revised(self, text: Str) -> Draft {
  claim result.text == text and result.old_edition is none
  claim cuts_follow(@cuts, layout.read(@text), result.cuts, layout.read(text))
  claim rulings_follow(@rulings, layout.read(@text), result.rulings, layout.read(text))

  (before, after) = (layout.read(@text), layout.read(text))
  Draft {
    text,
    cuts: moved_cuts(@cuts, before, after),
    rulings: moved_rulings(@rulings, before, after),
  }
}
