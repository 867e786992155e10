// A draft's marks are saved by position, and version 1 counted the positions differently. It read
// stage directions like any other line, and gave every run of headings a single section.
import ../promises/announcing
import ../promises/matching
import ../timing/cuts { Cuts }
import ./draft { Draft, Ruling }
import ./layout { Piece }
import ./pasted { is_stage_direction, word_count }
import ./speech { Speech }

// The marks go by their places in the text, since a sentence may have a twin, or may have had a
// direction run into it.
pub fn up_to_date(saved: Draft) -> Draft {
  if not saved.has_old_marks { return saved }
  before = layout.pieces(saved.text, _ => false)
  after = layout.pieces(saved.text, is_stage_direction)
  sections = section_moves(before, after)
  var rulings = Map<Text, Ruling>()
  for wording, ruling in saved.rulings {
    rulings[without_directions(wording, after)] = match ruling {
      :section(position) =>
        sections.get(position).map(moved => Ruling.section(moved)) else :automatic
      else => ruling
    }
  }

  Draft { text: saved.text, cuts: moved_cuts(saved.cuts, before, after), rulings }
}

// A sentence is struck if its last word was.
fn moved_cuts(cuts: Cuts, before: [Piece], after: [Piece]) -> Cuts {
  spans = sentence_spans(before)
  struck = cuts.positions.filter_map(at => spans.get(at))
  var positions = List<Int>()
  for at, (_, last) in sentence_spans(after) {
    if struck.any(((start, end)) => start < last <= end) { positions.push(at) }
  }

  Cuts { positions }
}

// How many of the draft's words come before each sentence's start, and before its end.
fn sentence_spans(pieces: [Piece]) -> List<(Int, Int)> {
  pieces.filter_map(piece => {
    :sentence(sentence) = piece.content else return none
    (piece.end - word_count(sentence.text()), piece.end)
  })
}

// A run of headings may now head several sections. Its link goes to the first, which takes in the
// rest, unless that's one like "Arguments".
fn section_moves(before: [Piece], after: [Piece]) -> Map<Int, Int> {
  old_sections = old_sections_by_end(before)
  var speech = Speech(), moves = Map<Int, Int>()
  for piece in after {
    speech.add(piece.content)
    if piece.content is not :heading(_) { continue }
    from = old_sections.get(piece.end) else continue
    is_settled = moves.get(from) is some(to) and not matching.only_groups(speech.sections[to])
    if not is_settled { moves[from] = speech.sections.size - 1 }
  }

  moves
}

// The section that version 1 gave each heading, by the heading's end.
fn old_sections_by_end(pieces: [Piece]) -> Map<Int, Int> {
  var sections = Map<Int, Int>(), position = 0
  for at, piece in pieces {
    if piece.content is not :heading(_) { continue }
    if at > 0 and pieces[at - 1].content is :sentence(_) { position += 1 }
    sections[piece.end] = position
  }

  sections
}

// A ruling is kept by its promise's wording, which could be "Health (pause)".
fn without_directions(wording: Str, pieces: [Piece]) -> Text {
  var words: Text = wording
  for piece in pieces {
    if piece.content is :direction(direction) { words = words.replace(direction, "") }
  }

  if words == wording { words } else { announcing.item_wording(words) }
}
