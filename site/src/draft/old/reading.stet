// Reads a draft as some edition did, to find what its saved marks were on. The earlier editions
// take the steps of layout.stet, and this folder has its own version of each rule that has changed.
//
// To change how a draft is read, add an `Edition` and a `Change`, and raise `Draft`'s version. Keep
// the outgoing edition's rules here, so that it no longer goes through layout.stet, and give it a
// step in marks.stet.
import ../../promises/finding { Promise }
import ../../promises/matching
import ../blocks { Block }
import ../edition { Edition }
import ../headings { Heading }
import ../layout
import ../pasted
import ../pieces { Piece, assembled, find_holds, homes, of_sentences, piece_at, with_directions }
import ../run_ins
import ../speech { Speech }
import ../unwritten
import ./lines
import ./promises
import ./stops

// `homes` has the position of the section that each piece is in.
pub data Reading { edition: Edition, pieces: List<Piece>, homes: List<Int>, speech: Speech }

pub fn Reading.new(draft: Str, edition: Edition) -> Reading {
  match edition {
    :first | :second | :third | :fourth | :fifth => old_reading(old_pieces(draft, edition), edition)
    :sixth => {
      found = layout.pieces(draft)
      Reading { edition, pieces: found, homes: homes(found), speech: assembled(found) }
    }
  }
}

pub fn Reading.promises(self) -> List<Promise> {
  match @edition {
    :first | :second | :third | :fourth | :fifth => promises.of(@speech)
    :sixth => finding.promises(@speech)
  }
}

// No bold words were speech, so there was no second reading for them.
fn old_pieces(draft: Str, edition: Edition) -> List<Piece> {
  tidied = pasted.tidy(draft, text => lines.row_of(text, edition))
  parted = run_ins.set_apart(tidied.lines, text => lines.run_in_of(text, edition))
  shaped = lines.shapes_of(parted, edition)

  // No number that began a line was spoken.
  settled = blocks.of(shaped, Set())
  var found =
    with_directions(settled.flat_map(block => pieces_of(block, edition)), tidied.directions)
  if edition.has(:promised_headings) {
    last_line = blocks.heading_like_sign_off(shaped, settled).map(it => heading_piece(it, edition))
    mark_unwritten(edit found, last_line, edition)
  }

  if edition.has(:holds) and find_holds(edit found) { mark_unwritten(edit found, none, edition) }
  found
}

fn pieces_of(block: Block, edition: Edition) -> List<Piece> {
  if block.kind == :heading { return [heading_piece(block, edition)] }
  of_sentences(block, stops.split(block.words(), edition))
}

fn heading_piece(block: Block, edition: Edition) -> Piece {
  piece_at(:heading(lines.heading_of(block.text, edition, is_run_in: block.is_run_in)), block.spots)
}

// Even a conclusion could be left unwritten.
fn mark_unwritten(edit found: List<Piece>, last_line: Piece?, edition: Edition) {
  written = unwritten.stacked_headings(found, last_line) else return
  first_reading = old_reading(found, edition)
  topics = matching.own_stems(first_reading.promises())
  all = written.filter_map(heading => heading)
  unwritten.mark_where(edit found, written, first_reading.speech.opening_size, (above, below) => {
    unwritten.begins_another_point(above, below, topics, all)
  })
}

fn old_reading(take found: List<Piece>, edition: Edition) -> Reading {
  var speech = Speech(), positions = List<Int>()
  for piece in found {
    last = speech.sections[speech.sections.size - 1]
    if piece.content is :heading(below)
        and last.is_empty()
        and last.heading is some(above)
        and were_joined(above, below, edition) {
      speech.join_heading(below)
    } else {
      speech.add(piece.content)
    }

    positions.push(speech.sections.size - 1)
  }

  speech.nest_after_opening(promises.opening_size(speech))
  Reading { edition, pieces: found, homes: positions, speech }
}

// The first two editions joined more headings than `Speech.add` does.
fn were_joined(above: Heading, below: Heading, edition: Edition) -> Bool {
  not edition.has(:subheadings)
    or (not edition.has(:unwritten_sections) and above.is_level_with(below))
}
