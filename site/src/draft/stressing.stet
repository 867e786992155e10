// Bold words that run into a paragraph head it in some drafts, and only stress it in others. They
// look alike, so this goes by how the draft's arguments are headed.
import ../promises/finding
import ../promises/keywords
import ../promises/matching { names, rebuts }
import ./concluding { is_conclusion }
import ./continuing { continues }
import ./edition { Edition }
import ./headings { Heading }
import ./layout { Piece }

// A heading after the opening. `titles` has those that its section comes under, and its own.
data Entry { heading: Heading, row: Int, titles: List<Text> }

// Given a draft that's read with every such line as a heading, this finds the rows of those that
// are speech.
pub fn rows(pieces: [Piece], rules: Edition) -> List<Int> {
  if not pieces.any(piece => piece.heading() is some(heading) and may_be_stress(heading)) {
    return []
  }

  speech = layout.assembled(pieces, rules)
  var entries = List<Entry>()
  for at, home in layout.homes(pieces, rules) {
    if home >= speech.opening_size and pieces[at].heading() is some(heading) {
      entries.push(Entry { heading, row: pieces[at].row, titles: speech.titles_down_to(home) })
    }
  }

  stressed(main_entries(entries), matching.own_stems(finding.promises(speech, rules: rules)))
}

fn may_be_stress(heading: Heading) -> Bool {
  heading.is_run_in
    and heading.role == :plain
    and not (heading.is_numbered_point() or rebuts(heading.title) or is_conclusion(heading.title))
}

// Leaves out labels and subpoints, and "##" headings if those come under run-in ones.
fn main_entries(entries: [Entry]) -> List<Entry> {
  plain = entries.filter(it => it.heading.role == :plain)
  first = plain.find_where(it => it.heading.level() > 1) else return plain
  are_under_run_ins =
    plain.get(first - 1) is some(above) and above.heading.is_run_in and not above.heading.is_stock
  plain.filter(it => it.heading.level() == 1 or not are_under_run_ins)
}

fn stressed(entries: [Entry], topics: [Set<Text>]) -> List<Int> {
  own_lines = entries.filter(it => not it.heading.is_run_in)
  run_in_topics = topics.filter(
    topic => entries.any(it => it.is_about(topic)) and not own_lines.any(it => it.is_about(topic))
  )
  arguments = own_lines.filter(it => it.is_argument(topics, 2 * run_in_topics.size > topics.size))

  // The owner is the heading that the text is under, if that has its own line.
  var found = List<Int>(), owner: read Entry? = none
  for at, entry in entries {
    if may_be_stress(entry.heading) and owner is some(above) {
      is_only_heading = run_in_topics.any(topic => entry.is_about(topic))
      is_stress = if above.titles.any(is_conclusion) {
        true
      } else if arguments.has(above) {
        not (is_only_heading and entry.heading.follows_unwritten and entries[at - 1] == above)
      } else {
        not (is_only_heading or arguments.is_empty())
      }

      goes_back =
        entries[..at].any(it => it != above and continues(entry.heading.title, it.heading.title))
      if is_stress and not goes_back {
        found.push(entry.row)
        continue
      }
    }

    owner = if entry.heading.is_run_in { none } else { entry }
  }

  found
}

fn Entry.is_about(self, topic: Set<Text>) -> Bool {
  names(@heading.title, topic) and not @titles.any(is_conclusion)
}

// "Rebuttal" and "My case" aren't arguments. Nor is "Our model", if the promises are mostly kept
// under run-in headings.
fn Entry.is_argument(self, topics: [Set<Text>], are_most_run_in: Bool) -> Bool {
  if @titles.any(title => rebuts(title) or is_conclusion(title)) { return false }
  @heading.is_numbered_point()
    or topics.any(topic => @is_about(topic))
    or not (are_most_run_in or keywords.of(@heading.title).is_empty())
}
