// Writes the holds that the coach adds or changes on the form. It's known just where the text
// changes, so no mark has to be found again by its words, which could lose a twin's.
import ./draft { Draft }
import ./holds { Kind, Length }
import ./layout
import ./pieces { homes }

// The draft with a new hold at the end of a section's own text.
pub fn added(draft: Draft, section: Int, kind: Kind) -> Draft {
  pieces = layout.pieces(draft.text)
  above = pieces[..homes(pieces).partition_point(home => home <= section)]
  var rows = rows_of(draft.text)
  rows.insert((above.last()?.row else -1) + 1, kind.new_line)
  position = above.count(piece => piece.is_timed())
  Draft { ..draft, text: rows.join("\n"), cuts: draft.cuts.with_gap_at(position) }
}

// The draft with a new length for the hold at a position.
pub fn retimed(draft: Draft, position: Int, seconds: Length) -> Draft {
  timed = layout.pieces(draft.text).filter(piece => piece.is_timed())
  piece = timed.get(position) else return draft
  :hold(_, hold) = piece.content else return draft
  if hold.seconds == seconds { return draft }
  var rows = rows_of(draft.text)
  rows[piece.row] = holds.retimed(rows[piece.row], seconds)
  Draft { ..draft, text: rows.join("\n") }
}

fn rows_of(text: Str) -> List<Text> { text.split('\n').list().map(row => "{row}") }
