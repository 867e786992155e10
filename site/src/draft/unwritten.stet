// Tells a heading that has no text yet from one that has a tagline. They look alike, so this goes
// by what the opening promises.
import ../promises/finding
import ../promises/keywords
import ../promises/matching { names }
import ./concluding { is_conclusion }
import ./edition { Edition }
import ./headings { Heading }
import ./layout { Piece }
import ./speech { Speech }

// Marks each heading that follows an unwritten one. `last_line` is the draft's last line as a
// heading, if it was read as speech only because it has nothing to head.
pub fn mark(edit pieces: List<Piece>, last_line: Piece?, rules: Edition) {
  written = pieces.map(piece => if last_line?.end == piece.end {
    last_line?.heading()
  } else {
    piece.heading()
  })

  if not has_pair(pieces, written) { return }
  first_reading = layout.assembled(pieces, rules)
  topics = matching.own_stems(finding.promises(first_reading, rules: rules))
  all = written.filter_map(heading => heading)
  var speech = Speech()
  for at, edit piece in pieces {
    section = speech.sections[speech.sections.size - 1]
    if speech.sections.size > first_reading.opening_size
        and not speech.has_text(section)
        and section.heading is some(above)
        and not (rules.knows_all_conclusions() and is_conclusion(above.title))
        and written[at] is some(below)
        and begins_another_point(above, below, topics, all) {
      piece.content = :heading(Heading { ..below, follows_unwritten: true })
    }

    speech.add(piece.content, rules)
  }
}

// Most drafts have text between all their headings, and needn't have their promises found twice.
fn has_pair(pieces: [Piece], written: [Heading?]) -> Bool {
  for at in 1..pieces.size {
    if written[at] is not none and pieces[at - 1].content is not :sentence(_) { return true }
  }

  false
}

// A subheading or a label's tagline often mentions another point, as "## Cost to hospitals" does
// under "Health". It begins that point only if the draft has no better heading for it.
fn begins_another_point(
  above: Heading,
  below: Heading,
  topics: [Set<Text>],
  all: [Heading],
) -> Bool {
  topics.filter(topic => names(below.title, topic)).any(topic => {
    if above.is_label() { return best_heading(all, topic) == below }
    if not topics.any(other => other != topic and names(above.title, other)) { return false }
    not above.takes_in(below)
      or (not names(above.title, topic) and best_heading(all, topic) == below)
  })
}

fn best_heading(all: [Heading], topic: Set<Text>) -> Heading? {
  all.filter(heading => names(heading.title, topic)).min_by(heading => {
    stems = keywords.stems(heading.title)
    (heading.role != :plain, -stems.count(stem => topic.has(stem)), stems.size, heading.level())
  })
}
