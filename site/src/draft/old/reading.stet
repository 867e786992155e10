// Reads a draft as some edition did, to find what its saved marks were on.
import ../../promises/finding { Promise }
import ../../promises/matching
import ../blocks { Block }
import ../edition { Edition }
import ../headings { Heading }
import ../layout
import ../pasted
import ../pieces { Piece, assembled, find_holds, homes, of_heading, of_sentences, with_directions }
import ../run_ins
import ../sentences
import ../speech { Speech }
import ../unwritten
import ./lines
import ./promises

// `homes` has the position of the section that each piece is in.
pub data Reading { edition: Edition, pieces: List<Piece>, homes: List<Int>, speech: Speech }

pub fn Reading.new(draft: Str, edition: Edition) -> Reading {
  match edition {
    :first | :second | :third | :fourth | :fifth => old_reading(old_pieces(draft, edition), edition)
    :sixth => {
      found = layout.pieces(draft)
      Reading { edition, pieces: found, homes: homes(found), speech: assembled(found) }
    }
  }
}

pub fn Reading.promises(self) -> List<Promise> {
  if @edition == :sixth { finding.promises(@speech) } else { promises.of(@speech) }
}

fn old_pieces(draft: Str, edition: Edition) -> List<Piece> {
  tidied = pasted.tidy(draft, text => lines.row_of(text, edition))
  parted = run_ins.set_apart(tidied.lines, text => lines.run_in_of(text, edition))
  shaped = lines.shapes_of(parted, edition)

  // No number that began a line was spoken.
  settled = blocks.of(shaped, Set())
  var found =
    with_directions(settled.flat_map(block => pieces_of(block, edition)), tidied.directions)
  if edition.parts_promised_headings() {
    last_line = blocks.heading_like_sign_off(shaped, settled).map(it => of_heading(it, edition))
    mark_unwritten(edit found, last_line, edition)
  }

  if edition.has_holds() and find_holds(edit found) { mark_unwritten(edit found, none, edition) }
  found
}

fn pieces_of(block: Block, edition: Edition) -> List<Piece> {
  if block.kind == :heading { return [of_heading(block, edition)] }
  of_sentences(block, sentences.split(block.words(), rules: edition))
}

// Even a conclusion could be left unwritten.
fn mark_unwritten(edit found: List<Piece>, last_line: Piece?, edition: Edition) {
  written = unwritten.stacked_headings(found, last_line) else return
  first_reading = old_reading(found, edition)
  topics = matching.own_stems(first_reading.promises())
  all = written.filter_map(heading => heading)
  unwritten.mark_where(edit found, written, first_reading.speech.opening_size, (above, below) => {
    unwritten.begins_another_point(above, below, topics, all)
  })
}

fn old_reading(take found: List<Piece>, edition: Edition) -> Reading {
  var speech = Speech(), positions = List<Int>()
  for piece in found {
    last = speech.sections[speech.sections.size - 1]
    if piece.content is :heading(below)
        and last.is_empty()
        and last.heading is some(above)
        and were_joined(above, below, edition) {
      speech.join_heading(below)
    } else {
      speech.add(piece.content)
    }

    positions.push(speech.sections.size - 1)
  }

  speech.nest_after_opening(promises.opening_size(speech))
  Reading { edition, pieces: found, homes: positions, speech }
}

// The first two editions joined more headings than `Speech.add` does.
fn were_joined(above: Heading, below: Heading, edition: Edition) -> Bool {
  edition.joins_all_headings()
    or (not edition.has_unwritten_sections() and above.is_level_with(below))
}
