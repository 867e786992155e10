// A draft's marks are saved by position, and earlier editions counted the positions differently.
import unicode
import ../promises/announcing
import ../promises/finding
import ../promises/keywords
import ../promises/matching
import ../spoken/citations
import ../timing/cuts { Cuts }
import ./draft { Draft, Ruling }
import ./edition { Edition, latest }
import ./layout { Piece }
import ./speech { Section, Speech }

// An older draft gets the marks that each later edition showed on it, in turn.
pub fn up_to_date(saved: Draft) -> Draft {
  rules = saved.old_edition else return saved
  from_fifth(match rules {
    :first | :second => from_fourth(from_third(to_third(saved, rules)))
    :third => from_fourth(from_third(saved))
    :fourth => from_fourth(saved)
    :fifth => saved
    :sixth => return Draft { ..saved, old_edition: none }
  })
}

// The marks go by their places in the text, since a sentence may have a twin, or may have had a
// direction run into it.
fn to_third(saved: Draft, rules: Edition) -> Draft {
  (before, after) = (layout.pieces(saved.text, rules), layout.pieces(saved.text, :third))
  sections = section_moves(sections_by_row(before, rules), after, :third)
  var rulings = Map<Text, Ruling>()
  for wording, ruling in saved.rulings {
    rulings[reworded(wording, after, rules)] = moved_ruling(ruling, sections)
  }

  Draft { text: saved.text, cuts: moved_cuts(saved.cuts, before, after), rulings }
}

fn from_third(saved: Draft) -> Draft {
  (before, after) = (layout.pieces(saved.text, :third), layout.pieces(saved.text, :fourth))
  rulings = moved_rulings(saved.rulings, before, :third, after, :fourth)
  Draft { text: saved.text, cuts: moved_cuts(saved.cuts, before, after), rulings }
}

fn moved_rulings(
  saved: Map<Text, Ruling>,
  before: [Piece],
  old_rules: Edition,
  after: [Piece],
  rules: Edition,
) -> Map<Text, Ruling> {
  (old_sections, new_sections) = (sections_by_row(before, old_rules), sections_by_row(after, rules))
  var sections = section_moves(old_sections, after, rules)
  if not old_sections.any((_, section) => section == 0) { sections[0] = 0 }

  // The text of a heading that's gone now comes under the last heading above it.
  for row, from in old_sections {
    if sections.has(from) { continue }
    var holder = 0
    for new_row, section in new_sections {
      if new_row <= row { holder = section }
    }

    sections[from] = holder
  }

  var rulings = Map<Text, Ruling>()
  for wording, ruling in saved { rulings[wording] = moved_ruling(ruling, sections) }
  for (from, to) in changed_wordings(wordings(before, old_rules), wordings(after, rules)) {
    if rulings.swap_remove(from) is some(ruling) { rulings[to] = ruling }
  }

  rulings
}

// The two editions have the same pieces, but some directions are now holds. Those take positions
// among the sentences, and part headings that were joined.
fn from_fourth(saved: Draft) -> Draft {
  (before, after) = (layout.pieces(saved.text, :fourth), layout.pieces(saved.text, :fifth))
  (was, now) = (layout.assembled(before, :fourth), layout.assembled(after, :fifth))
  var written = List<Int>()
  for at, sentence in now.sentences {
    if not sentence.is_hold() { written.push(at) }
  }

  var parts = Map<Int, List<Int>>()
  parts[0] = [0]
  new_homes = layout.homes(after, :fifth)
  for at, home in layout.homes(before, :fourth) {
    if before[at].content is :heading(_) { parts.get_or_insert(home, []).push(new_homes[at]) }
  }

  var sections = Map<Int, Int>()
  for from, choices in parts {
    sections[from] = heir(was.whole(from), choices, now, written)
  }

  var rulings = Map<Text, Ruling>()
  for wording, ruling in saved.rulings { rulings[wording] = moved_ruling(ruling, sections) }
  cuts = Cuts { positions: saved.cuts.positions.filter_map(at => written.get(at)) }
  Draft { text: saved.text, cuts, rulings }
}

fn from_fifth(saved: Draft) -> Draft {
  (before, after) = (layout.pieces(saved.text, :fifth), layout.pieces(saved.text, latest))
  was = before.filter(piece => piece.is_timed())
  var cuts = Cuts {}
  for at, piece in after.filter(it => it.is_timed()) {
    if forerunner(was, piece) is some(from) and saved.cuts.has(from) { cuts.positions.push(at) }
  }

  rulings = moved_rulings(saved.rulings, before, :fifth, after, latest)
  Draft { text: saved.text, cuts, rulings }
}

// The position of the hold that a piece was, or else of the last sentence that had any of its
// words.
fn forerunner(timed: [Piece], piece: Piece) -> Int? {
  timed.find_where(it => it.content is :hold(_, _) and it.row == piece.row)
    else timed.find_last_where(
      it => it.content is :sentence(_) and it.start < piece.end and piece.start < it.end
    )
}

// Of the sections that one was parted into, this is the outermost that has just its sentences, or
// else the last, which has its own text. `written` has each old sentence's new position.
fn heir(section: Section, parts: [Int], speech: Speech, written: [Int]) -> Int {
  alike = parts.filter(part => {
    whole = speech.whole(part)
    written.partition_point(at => at < whole.from) == section.from
      and written.partition_point(at => at < whole.to) == section.to
  })

  alike.min_by(part => (speech.sections[part].depth, -part)) else parts[parts.size - 1]
}

fn wordings(pieces: [Piece], rules: Edition) -> List<Text> {
  finding.promises(layout.assembled(pieces, rules), rules: rules).map(promise => promise.wording)
}

// A promise whose sentence now ends elsewhere, as "Cost (Smith, 2020) Law It is so" does, is paired
// with the new wording that begins most like it. So is one that's now known to repeat a first step.
fn changed_wordings(before: [Text], after: [Text]) -> List<(Text, Text)> {
  new = after.filter(wording => not before.has(wording))
  before.filter(wording => not after.has(wording)).filter_map(from => {
    (words, stems) = (keywords.of(from), keywords.stems(from))
    alike = new.filter(
      to => keywords.of(to).first() == words.first() or keywords.stems(to).all(it => stems.has(it))
    )
    (from, try alike.max_by(to => to.common_prefix(from).size))
  })
}

fn moved_ruling(ruling: Ruling, sections: Map<Int, Int>) -> Ruling {
  :section(position) = ruling else return ruling
  sections.get(position).map(moved => Ruling.section(moved)) else :automatic
}

// A sentence is struck if its last word was.
fn moved_cuts(cuts: Cuts, before: [Piece], after: [Piece]) -> Cuts {
  spans = sentence_spans(before)
  struck = cuts.positions.filter_map(at => spans.get(at))
  var positions = List<Int>()
  for at, span in sentence_spans(after) {
    if struck.any(it => it.start <= span.last_word < it.end) { positions.push(at) }
  }

  Cuts { positions }
}

// How many of the draft's words come before a sentence, its last word and its end. That word has a
// letter, since a source's mark may have begun the next sentence.
data Span { start: Int, last_word: Int, end: Int }

fn sentence_spans(pieces: [Piece]) -> List<Span> {
  pieces.filter_map(piece => {
    :sentence(sentence) = piece.content else return none
    text = sentence.text()
    words = unicode.words(text)
    start = piece.end - words.size
    last = words.find_last_where(word => word.char_list().any(unicode.is_letter)) else 0
    Span { start, last_word: start + last, end: piece.end }
  })
}

// A run of headings may now head several sections. Its link goes to the first that takes in the
// rest, unless that's one like "Arguments".
fn section_moves(old_sections: Map<Int, Int>, after: [Piece], rules: Edition) -> Map<Int, Int> {
  var speech = Speech(), moves = Map<Int, Int>()
  for piece in after {
    speech.add(piece.content, rules)
    if piece.content is not :heading(_) { continue }
    from = old_sections.get(piece.row) else continue
    last = speech.sections.size - 1
    is_settled = moves.get(from) is some(to)
      and speech.sections[to].outranks(speech.sections[last])
      and not matching.only_groups(speech.sections[to])
    if not is_settled { moves[from] = last }
  }

  moves
}

// The section that an edition gives each heading, by the heading's row.
fn sections_by_row(pieces: [Piece], rules: Edition) -> Map<Int, Int> {
  var speech = Speech(), sections = Map<Int, Int>()
  for piece in pieces {
    speech.add(piece.content, rules)
    if piece.content is :heading(_) { sections[piece.row] = speech.sections.size - 1 }
  }

  sections
}

// A ruling is kept by its promise's wording, which could be "Health (pause)" or "Cost.[1]".
fn reworded(wording: Str, pieces: [Piece], rules: Edition) -> Text {
  var words = citations.removed(wording)
  for piece in pieces {
    if not rules.has_directions() and piece.content is :direction(direction) {
      words = words.replace(direction, "")
    }
  }

  if words == wording { words } else { announcing.item_wording(words) }
}
