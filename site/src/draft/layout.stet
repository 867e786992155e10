// Reads a pasted draft. This file only puts the steps in order.
import ./blocks
import ./lists
import ./pasted { Pasted }
import ./pieces { Piece, assembled, find_holds, of_block, of_heading, with_directions }
import ./run_ins
import ./shapes
import ./speech { Speech }
import ./stressing
import ./unwritten

pub fn read(draft: Str) -> Speech { assembled(pieces(draft)) }

// The headings, sentences, directions and holds in order.
pub fn pieces(draft: Str) -> List<Piece> {
  // The directions are taken out first, since every other line is read as if they weren't there.
  tidied = pasted.tidy(draft, pasted.row_of)

  // Whether bold words are speech depends on the promises and on the other headings. So the first
  // reading takes them all for headings, and the draft is read again if any of them isn't one.
  var found = laid_out(tidied, [])
  stressed_rows = stressing.rows_of_spoken_bold(found)
  if not stressed_rows.is_empty() { found = laid_out(tidied, stressed_rows) }

  // Holds come last, so that none can change whether another line is a heading or speech. The
  // heading below a hold now stands alone, and may turn out to be unwritten.
  if find_holds(edit found) { unwritten.mark(edit found, none) }
  found
}

fn laid_out(tidied: Pasted, stressed_rows: [Int]) -> List<Piece> {
  // Once the run-in headings have their own lines, each line is just one kind of thing.
  lines = run_ins.set_apart(run_ins.with_stress(tidied.lines, stressed_rows), run_ins.run_in_of)

  // A list's numbers are settled before any line is, since an item's neighbor may be far below it.
  shaped = shapes.of(lines)
  settled = blocks.of(shaped, lists.spoken_numbers(shaped))
  var found = with_directions(settled.flat_map(of_block), tidied.directions)

  // Unwritten headings are known by the promises, which can be found only once there are sentences.
  unwritten.mark(edit found, blocks.heading_like_sign_off(shaped, settled).map(of_heading))
  found
}
