// The marks of a list's items, which aren't spoken: bullets, and numbers such as "2." or "2)".
import unicode
import ../spoken/figures
import ./blocks { Kind }
import ./shapes { Shape }

// A bullet that counts anywhere marks an item even after a run-in heading. The others count only at
// the start of a pasted line, where they're rewritten as a dot.
table Bullet     | mark: Str | counts_anywhere: Bool {
  dot            | "•"       | true
  disc           | "●"       | true
  spaced_star    | "* "      | true
  spaced_hyphen  | "- "      | true
  spaced_en_dash | "– "      | true
  hyphen         | "-"       | false
  en_dash        | "–"       | false
  em_dash        | "—"       | false
  ring           | "○"       | false
  small_ring     | "◦"       | false
  square         | "■"       | false
  small_square   | "▪"       | false
}

// Turns "— Adam Smith" into "• Adam Smith", and "○fares" into "• fares". A minus or a double dash
// isn't a bullet.
pub fn with_plain_bullet(line: Str) -> Text {
  bullet = Bullet.all.first_where(it => not it.counts_anywhere and line.starts_with(it.mark))
    else return line
  (dashes, _) = unicode.split_prefix_where(line, c => c is '-' | '–' | '—')
  if dashes.char_count() > 1 or figures.starts_with_minus(line) { return line }
  "{Bullet.dot.mark} {unicode.trim(line[bullet.mark.size..])}"
}

pub fn has_bullet(text: Str) -> Bool { bullet_of(text) is not none }

fn bullet_of(text: Str) -> Bullet? {
  Bullet.all.first_where(it => it.counts_anywhere and text.starts_with(it.mark))
}

// Gives the 2 of a line that begins "2. " or "2) ".
pub fn number_of(text: Str) -> Int? {
  (mark, some(_)) = text.cut(' ') else return none
  if mark.size > 3 { return none }
  (mark.strip_suffix(".") else try mark.strip_suffix(")")).parse_digits(10)
}

pub fn item_words(text: Str) -> Str {
  if number_of(text) is not none and text.cut(' ').1 is some(rest) { return rest }
  bullet = bullet_of(text) else return text
  text[bullet.mark.size..]
}

// The short lines of a list look like headings, but they come in a run.
pub fn is_in_list(shapes: [Shape], at: Int, above: Kind) -> Bool {
  (previous, next) = (shapes.get(at - 1), shapes.get(at + 1))
  if number_of(shapes[at].line.text) is some(number) {
    return number_of(next?.line.text else "") == number + 1
      or (above == :item and number_of(previous?.line.text else "") == number - 1)
  }

  is_next_short = next?.looks_like_heading else false
  if above == :item and not shapes[at].line.has_gap_above {
    return (next?.line.has_gap_above else true) or is_next_short
  }

  above == :prose and (previous?.line.text else "").ends_with(":") and is_next_short
}

// The positions of the lines whose numbers are figures to be spoken, as when a line wraps after
// "over the age of" or "(aged 11 to".
pub fn spoken_numbers(shapes: [Shape]) -> Set<Int> {
  listed = listed_numbers(shapes)
  var spoken = Set<Int>()
  for at, shape in shapes {
    number = number_of(shape.line.text) else continue
    is_spoken = if has_stop_after_number(shape.line.text) {
      number != 1 and not listed.has(number - 1) and not listed.has(number + 1)
    } else {
      leaves_bracket_open(shapes.get(at - 1)?.line.text else "")
    }

    if is_spoken { spoken.add(at) }
  }

  spoken
}

// The numbers that begin lines of speech, and have a stop after them.
fn listed_numbers(shapes: [Shape]) -> Set<Int> {
  var listed = Set<Int>()
  for at, shape in shapes {
    number = number_of(shape.line.text) else continue

    // A heading that stands apart doesn't make a list with the sentence above it.
    is_apart = shape.line.has_gap_above and not (shapes.get(at - 1)?.looks_like_heading else false)
    is_speech =
      not shape.looks_like_heading or is_in_list(shapes, at, if is_apart { :prose } else { :item })
    if is_speech and has_stop_after_number(shape.line.text) { listed.add(number) }
  }

  listed
}

fn has_stop_after_number(text: Str) -> Bool { text.cut(' ').0.ends_with(".") }

fn leaves_bracket_open(text: Str) -> Bool {
  text.cut_last('(').1 is some(rest) and not rest.has(')')
}
