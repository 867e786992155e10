// Settles what each line is, from the top down, and rejoins the lines of any wrapped sentence.
import ./continuing { continues }
import ./lists
import ./pasted { Line, word_count }
import ./sentences { starts_in_lower_case }
import ./shapes { Shape }

pub type Kind = heading | item | prose

// The row that a word is on, and how many words the draft has up to the end of it.
pub data Spot { row: Int, end: Int }

// A heading, a list's item or a paragraph, with a spot for each of its words.
pub data Block { kind: Kind, text: Text, spots: List<Spot>, is_run_in: Bool }

// A block's text without an item's mark.
pub fn Block.words(self) -> Str {
  if @kind == :item { lists.item_words(@text) } else { @text }
}

pub fn spots_of(line: Line) -> List<Spot> {
  count = word_count(line.text)
  List.filled_by(count, at => Spot { row: line.row, end: line.end - count + at + 1 })
}

// `spoken_numbers` has the positions of the lines whose numbers don't mark items.
pub fn of(shapes: [Shape], spoken_numbers: Set<Int>) -> List<Block> {
  var found = List<Block>(), above = Kind.heading
  for at, shape in shapes {
    line = shape.line
    var kind = kind_of(shapes, at, found)
    if kind == :item and spoken_numbers.has(at) { kind = :prose }
    if kind == :prose and is_wrapped(shapes, at, above) {
      edit block = found[found.size - 1]
      block.text.add(" {line.text}")
      block.spots += spots_of(line)
    } else {
      found.push(Block { kind, text: line.text, spots: spots_of(line), is_run_in: line.is_run_in })
      above = kind
    }
  }

  found
}

// The student's marks come first, then what the lines above call for, and the line's shape last.
fn kind_of(shapes: [Shape], at: Int, earlier: [Block]) -> Kind {
  (shape, above) = (shapes[at], earlier.last()?.kind else Kind.heading)
  if shape.line.is_stressed { return :prose }
  if is_marked_heading(shape) { return :heading }
  if lists.has_bullet(shape.line.text) { return :item }
  if at + 1 < shapes.size and continues_a_heading(shape, earlier) { return :heading }
  is_numbered = lists.number_of(shape.line.text) is not none
  if is_wrapped(shapes, at, above) and not is_numbered { return :prose }
  if not shape.looks_like_heading {
    return if is_numbered { :item } else { :prose }
  }

  if lists.is_in_list(shapes, at, above) or shape.starts_with_minus { return :item }
  if shape.is_sign_off { :prose } else { :heading }
}

// Markdown marks a heading as "# Cost" or "**Cost**". A whole sentence in bold is only emphasis.
fn is_marked_heading(shape: Shape) -> Bool {
  text = shape.line.text
  is_bold = text.starts_with("**") and text.ends_with("**") and text.count("**") == 2
  text.starts_with("# ") or text.starts_with("##") or (is_bold and not shape.has_final_stop)
}

// Such a line needn't look like a heading, as "cost (cont'd.)" doesn't.
fn continues_a_heading(shape: Shape, earlier: [Block]) -> Bool {
  shape.says_continued
    and earlier.any(it => it.kind == :heading and continues(shape.line.text, it.text))
}

// Whether the line goes on with a sentence from the line above.
fn is_wrapped(shapes: [Shape], at: Int, above: Kind) -> Bool {
  if shapes[at].line.has_gap_above or above == :heading { return false }
  previous = shapes[at - 1]
  is_open = not previous.has_final_stop and not previous.line.text.ends_with(":")
  starts_in_lower_case(shapes[at].line.text) or (above == :prose and is_open)
}

// The last line, if it was read as speech only because it has nothing to head.
pub fn heading_like_sign_off(shapes: [Shape], found: [Block]) -> Block? {
  (shape, block) = (try shapes.last(), try found.last())
  is_lone = block.kind == :prose and block.text == shape.line.text
  if is_lone and shape.looks_like_heading { block } else { none }
}
