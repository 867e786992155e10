// The headings, sentences, directions and holds that a draft is made of, and the speech they make.
import ../promises/finding
import ../spoken/phrases
import ./blocks { Block, Spot, spots_of }
import ./headings { Heading }
import ./holds
import ./pasted { Line, word_count }
import ./sentences
import ./speech { Content, Sentence, Setting, Speech }

// A piece has the row that it ends on, and how many of the draft's words come before its start and
// its end.
pub data Piece { content: Content, row: Int, start: Int, end: Int }

pub fn Piece.heading(self) -> Heading? {
  if @content is :heading(heading) { heading } else { none }
}

// Whether it takes a position among the speech's sentences.
pub fn Piece.is_timed(self) -> Bool { @content is :sentence(_) | :hold(_, _) }

pub fn of_block(block: Block) -> List<Piece> {
  if block.kind == :heading {
    [of_heading(block)]
  } else {
    of_sentences(block, sentences.split(block.words()))
  }
}

pub fn of_heading(block: Block) -> Piece {
  piece_at(:heading(Heading(block.text, is_run_in: block.is_run_in)), block.spots)
}

// `texts` has the block's words, split into sentences.
pub fn of_sentences(block: Block, texts: [Text]) -> List<Piece> {
  first = if block.kind == :item { Setting.item } else { Setting.paragraph }
  var found = List<Piece>(), rest = block.spots.last_items(word_count(block.words()))
  for at, text in texts {
    setting = if at == 0 { first } else { Setting.run_on }
    count = word_count(text)
    found.push(
      piece_at(:sentence(Sentence { phrases: phrases.split(text), setting }), rest[..count])
    )
    rest = rest[count..]
  }

  found
}

// A direction goes before any sentence that it interrupts.
pub fn with_directions(take found: List<Piece>, directions: [Line]) -> List<Piece> {
  for line in directions { found.push(piece_at(:direction(line.text), spots_of(line))) }
  found.sort_by(piece => piece.row)
  found
}

pub fn piece_at(content: Content, spots: [Spot]) -> Piece {
  last = spots[spots.size - 1]
  Piece { content, row: last.row, start: spots[0].end - 1, end: last.end }
}

// Makes a hold of each direction that reads as one, and returns whether there were any.
pub fn find_holds(edit found: List<Piece>) -> Bool {
  for edit piece in found {
    if piece.content is :direction(text) and holds.read(text) is some(hold) {
      piece.content = :hold(text, hold)
    }
  }

  found.any(piece => piece.content is :hold(_, _))
}

pub fn assembled(found: [Piece]) -> Speech {
  var speech = Speech()
  for piece in found { speech.add(piece.content) }
  speech.nest_after_opening(finding.opening_size(speech))
  speech
}

// The position of the section that each piece is in.
pub fn homes(found: [Piece]) -> List<Int> {
  var speech = Speech(), positions = List<Int>()
  for piece in found {
    speech.add(piece.content)
    positions.push(speech.sections.size - 1)
  }

  positions
}
