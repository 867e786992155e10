// The two ways that a cut goes from one edition's reading to the next. Both go by places in the
// text, since a sentence may have a twin, or may have had a direction run into it.
import unicode
import ../../timing/cuts { Cuts }
import ../pieces { Piece }
import ./reading { Reading }

// A sentence is struck if its last word was. That word has to have a letter, since the "[1]" of
// "No. [1] Yes." once began the next sentence. No hold is struck, since they were all directions.
pub fn by_last_word(cuts: Cuts, before: Reading, after: Reading) -> Cuts {
  was = timed(before)
  struck = cuts.positions.filter_map(at => span_of(try was.get(at)))
  cuts_where(after, piece => {
    span_of(piece) is some(span) and struck.any(it => it.start <= span.last_word < it.end)
  })
}

// A hold keeps its own cut. Any other piece goes by the last sentence that had any of its words, so
// a hold that was speech, as "*[POI, if any.]*" was, is struck if that speech was.
pub fn by_any_word(cuts: Cuts, before: Reading, after: Reading) -> Cuts {
  was = timed(before)
  cuts_where(after, piece => {
    same_hold = was.find_where(it => it.content is :hold(_, _) and it.row == piece.row)
    forerunner = same_hold else was.find_last_where(
      it => it.content is :sentence(_) and it.start < piece.end and piece.start < it.end
    )
    forerunner is some(at) and cuts.has(at)
  })
}

fn timed(reading: Reading) -> List<Piece> { reading.pieces.filter(piece => piece.is_timed()) }

fn cuts_where(reading: Reading, is_struck: fn(Piece) -> Bool) -> Cuts {
  var cuts = Cuts {}
  for at, piece in timed(reading) {
    if is_struck(piece) { cuts.positions.push(at) }
  }

  cuts
}

// How many of the draft's words come before a sentence, its last word and its end. These are
// counted back from the end, so `start` is later than the piece's if a direction interrupts the
// sentence.
data Span { start: Int, last_word: Int, end: Int }

fn span_of(piece: Piece) -> Span? {
  :sentence(sentence) = piece.content else return none
  text = sentence.text()
  words = unicode.words(text)
  start = piece.end - words.size
  last = words.find_last_where(word => word.char_list().any(unicode.is_letter)) else 0
  Span { start, last_word: start + last, end: piece.end }
}
