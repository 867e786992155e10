// Tells a heading that has no text yet from one that has a tagline. They look alike, so this goes
// by what the opening promises.
import ../promises/finding
import ../promises/keywords
import ../promises/matching { names }
import ./concluding { is_conclusion }
import ./headings { Heading }
import ./pieces { Piece, assembled }
import ./speech { Speech }

// Marks each heading that follows an unwritten one. `last_line` is the draft's last line as a
// heading, if it was read as speech only because it has nothing to head.
pub fn mark(edit pieces: List<Piece>, last_line: Piece?) {
  written = stacked_headings(pieces, last_line) else return
  first_reading = assembled(pieces)
  topics = matching.own_stems(finding.promises(first_reading))
  all = written.filter_map(heading => heading)
  mark_where(edit pieces, written, first_reading.opening_size, (above, below) => {
    not is_conclusion(above.title) and begins_another_point(above, below, topics, all)
  })
}

// The heading that each piece is, or could be. It's none if there's text above all of them, as
// there is in most drafts, which needn't have their promises found twice.
pub fn stacked_headings(pieces: [Piece], last_line: Piece?) -> List<Heading?>? {
  written = pieces.map(piece => if last_line?.end == piece.end {
    last_line?.heading()
  } else {
    piece.heading()
  })

  for at in 1..pieces.size {
    if written[at] is not none and pieces[at - 1].content is not :sentence(_) { return written }
  }

  none
}

// Asks `are_apart` about each heading that follows one with no text, after the opening.
pub fn mark_where(
  edit pieces: List<Piece>,
  written: [Heading?],
  opening_size: Int,
  are_apart: fn(Heading, Heading) -> Bool,
) {
  var speech = Speech()
  for at, edit piece in pieces {
    section = speech.sections[speech.sections.size - 1]
    if speech.sections.size > opening_size
        and not speech.has_text(section)
        and section.heading is some(above)
        and written[at] is some(below)
        and are_apart(above, below) {
      piece.content = :heading(Heading { ..below, follows_unwritten: true })
    }

    speech.add(piece.content)
  }
}

// A subheading or a label's tagline often mentions another point, as "## Cost to hospitals" does
// under "Health". It begins that point only if the draft has no better heading for it.
pub fn begins_another_point(
  above: Heading,
  below: Heading,
  topics: [Set<Text>],
  all: [Heading],
) -> Bool {
  topics.filter(topic => names(below.title, topic)).any(topic => {
    if above.is_label() { return best_heading(all, topic) == below }
    if not topics.any(other => other != topic and names(above.title, other)) { return false }
    not above.takes_in(below)
      or (not names(above.title, topic) and best_heading(all, topic) == below)
  })
}

fn best_heading(all: [Heading], topic: Set<Text>) -> Heading? {
  all.filter(heading => names(heading.title, topic)).min_by(heading => {
    stems = keywords.stems(heading.title)
    (heading.role != :plain, -stems.count(stem => topic.has(stem)), stems.size, heading.level())
  })
}
