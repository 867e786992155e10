// The three ways that a link made by hand goes from one edition's reading to the next. It's kept by
// its promise's wording and its section's position, and either may have changed.
import ../../promises/announcing
import ../../promises/keywords
import ../../promises/matching
import ../../spoken/citations
import ../draft { Ruling }
import ../speech { Section, Speech }
import ./reading { Reading }

pub type Rulings = Map<Text, Ruling>

// Each old section's new position.
type Moves = Map<Int, Int>

// A link follows its heading, and goes if that's no longer one.
pub fn by_heading(saved: Rulings, before: Reading, after: Reading) -> Rulings {
  var rulings = Rulings()
  for wording, ruling in relinked(saved, heading_moves(sections_by_row(before), after)) {
    rulings[without_asides(wording, before, after)] = ruling
  }

  rulings
}

// A link follows its heading. If that's now speech, it goes to the section that has its words.
pub fn by_heading_or_text(saved: Rulings, before: Reading, after: Reading) -> Rulings {
  (old_sections, new_sections) = (sections_by_row(before), sections_by_row(after))
  var moves = heading_moves(old_sections, after)
  if not old_sections.any((_, section) => section == 0) { moves[0] = 0 }
  for row, from in old_sections {
    if moves.has(from) { continue }
    var holder = 0
    for new_row, section in new_sections {
      if new_row <= row { holder = section }
    }

    moves[from] = holder
  }

  var rulings = relinked(saved, moves)
  for (from, to) in changed_wordings(wordings(before), wordings(after)) {
    if rulings.swap_remove(from) is some(ruling) { rulings[to] = ruling }
  }

  rulings
}

// The two readings have the same pieces, but some directions are now holds. Those part headings
// that were joined, and a link goes to the part that has its sentences.
pub fn by_sentences(saved: Rulings, before: Reading, after: Reading) -> Rulings {
  var written = List<Int>()
  for at, sentence in after.speech.sentences {
    if not sentence.is_hold() { written.push(at) }
  }

  var parts = Map<Int, List<Int>>()
  parts[0] = [0]
  for at, piece in before.pieces {
    if piece.content is :heading(_) {
      parts.get_or_insert(before.homes[at], []).push(after.homes[at])
    }
  }

  var moves = Moves()
  for from, choices in parts {
    moves[from] = heir(before.speech.whole(from), choices, after.speech, written)
  }

  relinked(saved, moves)
}

fn relinked(saved: Rulings, moves: Moves) -> Rulings {
  var rulings = saved
  for wording, ruling in saved {
    :section(from) = ruling else continue
    rulings[wording] = moves.get(from).map(to => Ruling.section(to)) else :automatic
  }

  rulings
}

// The section that a reading gives each heading, by the heading's row.
fn sections_by_row(reading: Reading) -> Map<Int, Int> {
  var sections = Map<Int, Int>()
  for at, piece in reading.pieces {
    if piece.content is :heading(_) { sections[piece.row] = reading.homes[at] }
  }

  sections
}

// A run of headings may now head several sections. Its link goes to the first that takes in the
// rest, unless that's one like "Arguments".
fn heading_moves(old_sections: Map<Int, Int>, after: Reading) -> Moves {
  sections = after.speech.sections
  var moves = Moves()
  for at, piece in after.pieces {
    if piece.content is not :heading(_) { continue }
    (from, home) = (old_sections.get(piece.row) else continue, after.homes[at])
    is_settled = moves.get(from) is some(to)
      and sections[to].outranks(sections[home])
      and not matching.only_groups(sections[to])
    if not is_settled { moves[from] = home }
  }

  moves
}

// Of the sections that one was parted into, this is the outermost that has just its sentences, or
// else the last, which has its own text. `written` has each old sentence's new position.
fn heir(section: Section, parts: [Int], speech: Speech, written: [Int]) -> Int {
  alike = parts.filter(part => {
    whole = speech.whole(part)
    written.partition_point(at => at < whole.from) == section.from
      and written.partition_point(at => at < whole.to) == section.to
  })

  alike.min_by(part => (speech.sections[part].depth, -part)) else parts[parts.size - 1]
}

// A promise's wording could be "Health (pause)" or "Cost.[1]".
fn without_asides(wording: Str, before: Reading, after: Reading) -> Text {
  var words = citations.removed(wording)
  if not before.edition.has(:directions) {
    for direction in after.speech.directions { words = words.replace(direction.text, "") }
  }

  if words == wording { words } else { announcing.item_wording(words) }
}

fn wordings(reading: Reading) -> List<Text> { reading.promises().map(promise => promise.wording) }

// A promise whose sentence now ends elsewhere, as "Cost (Smith, 2020) Law It is so" does, is paired
// with the new wording that begins most like it. So is one that's now known to repeat a first step.
fn changed_wordings(before: [Text], after: [Text]) -> List<(Text, Text)> {
  new = after.filter(wording => not before.has(wording))
  before.filter(wording => not after.has(wording)).filter_map(from => {
    (words, stems) = (keywords.of(from), keywords.stems(from))
    alike = new.filter(
      to => keywords.of(to).first() == words.first() or keywords.stems(to).all(it => stems.has(it))
    )
    (from, try alike.max_by(to => to.common_prefix(from).size))
  })
}
