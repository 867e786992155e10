// The headings, sentences, directions and holds that a draft is made of, and the speech they make.
import ../promises/finding
import ./headings { Heading }
import ./holds
import ./speech { Content, Speech }

// A piece has the row that it ends on, and how many of the draft's words come before its start and
// its end.
pub data Piece { content: Content, row: Int, start: Int, end: Int }

pub fn Piece.heading(self) -> Heading? {
  if @content is :heading(heading) { heading } else { none }
}

// Whether it takes a position among the speech's sentences.
pub fn Piece.is_timed(self) -> Bool { @content is :sentence(_) | :hold(_, _) }

// Makes a hold of each direction that reads as one, and returns whether there were any.
pub fn find_holds(edit found: List<Piece>) -> Bool {
  for edit piece in found {
    if piece.content is :direction(text) and holds.read(text) is some(hold) {
      piece.content = :hold(text, hold)
    }
  }

  found.any(piece => piece.content is :hold(_, _))
}

pub fn assembled(found: [Piece]) -> Speech {
  var speech = Speech()
  for piece in found { speech.add(piece.content) }
  speech.nest_after_opening(finding.opening_size(speech))
  speech
}

// The position of the section that each piece is in.
pub fn homes(found: [Piece]) -> List<Int> {
  var speech = Speech(), positions = List<Int>()
  for piece in found {
    speech.add(piece.content)
    positions.push(speech.sections.size - 1)
  }

  positions
}
