// Bold words that run into a paragraph head it in some drafts, and only stress it in others. They
// look alike, so this goes by how the draft's arguments are headed.
import ../promises/finding
import ../promises/keywords
import ../promises/matching { names, rebuts }
import ./concluding { is_conclusion }
import ./continuing { continues }
import ./headings { Heading }
import ./pieces { Piece, assembled, homes }

// A heading after the opening. `titles` has those that its section comes under, and its own.
data Entry { heading: Heading, row: Int, titles: List<Text> }

// The rows whose bold words are speech. The pieces come from a reading that took them all for
// headings.
pub fn rows_of_spoken_bold(pieces: [Piece]) -> List<Int> {
  if not pieces.any(piece => piece.heading() is some(heading) and may_be_stress(heading)) {
    return []
  }

  speech = assembled(pieces)
  var entries = List<Entry>()
  for at, home in homes(pieces) {
    if home >= speech.opening_size and pieces[at].heading() is some(heading) {
      entries.push(Entry { heading, row: pieces[at].row, titles: speech.titles_down_to(home) })
    }
  }

  topics = matching.own_stems(finding.promises(speech))
  Outline(main_entries(entries), topics).rows_of_spoken_bold()
}

fn may_be_stress(heading: Heading) -> Bool {
  heading.is_run_in
    and heading.role == :plain
    and not (heading.is_numbered_point() or rebuts(heading.title) or is_conclusion(heading.title))
}

// Leaves out labels and subpoints, and "##" headings if those come under run-in ones.
fn main_entries(entries: [Entry]) -> List<Entry> {
  plain = entries.filter(it => it.heading.role == :plain)
  first = plain.find_where(it => it.heading.level() > 1) else return plain
  are_under_run_ins =
    plain.get(first - 1) is some(above) and above.heading.is_run_in and not above.heading.is_stock
  plain.filter(it => it.heading.level() == 1 or not are_under_run_ins)
}

// How a draft's arguments are headed. `run_in_topics` has the promises that only run-in headings
// name, and `arguments` has the arguments whose headings have their own lines.
type Outline { entries: List<Entry>, run_in_topics: List<Set<Text>>, arguments: List<Entry> }

fn Outline.new(take entries: List<Entry>, topics: [Set<Text>]) -> Outline {
  own_lines = entries.filter(it => not it.heading.is_run_in)
  run_in_topics = topics.filter(
    topic => entries.any(it => it.is_about(topic)) and not own_lines.any(it => it.is_about(topic))
  )
  arguments = own_lines.filter(it => it.is_argument(topics, 2 * run_in_topics.size > topics.size))
  Outline { entries, run_in_topics, arguments }
}

// Bold words can be speech only under a heading that has its own line, which is their owner. After
// a run-in heading there's no owner, so a draft whose arguments all run in keeps their headings.
fn Outline.rows_of_spoken_bold(self) -> List<Int> {
  var rows = List<Int>(), owner: read Entry? = none
  for at, entry in @entries {
    if not entry.heading.is_run_in {
      owner = entry
    } else if may_be_stress(entry.heading) and owner is some(above) and @is_spoken(at, above) {
      rows.push(entry.row)
    } else {
      owner = none
    }
  }

  rows
}

// The examples promise cost and health, and a " / " stands for a line break.
fn Outline.is_spoken(self, at: Int, owner: Entry) -> Bool {
  bold = @entries[at]

  // A heading in "Cost / Yes. / Health / Yes. / **Cost (continued):** Up."
  goes_back =
    @entries[..at].any(it => it != owner and continues(bold.heading.title, it.heading.title))
  if goes_back { return false }

  // Speech in "Conclusion / Yes. / **Health:** Bad."
  if owner.titles.any(is_conclusion) { return true }
  is_only_heading = @run_in_topics.any(topic => bold.is_about(topic))

  // Speech in "Cost / Yes. / **Health:** Bad.", but a heading in "Cost / **Health:** Bad."
  if @arguments.has(owner) {
    is_owner_unwritten = bold.heading.follows_unwritten and @entries[at - 1] == owner
    return not (is_only_heading and is_owner_unwritten)
  }

  // A heading in "Rebuttal / No. / **Cost:** Up. / Health / Yes."
  if is_only_heading { return false }

  // Speech in "Rebuttal / No. / **Note:** No. / Cost / Yes.", but a heading in "Rebuttal / No. /
  // **Note:** No.", where no argument has its own line.
  not @arguments.is_empty()
}

fn Entry.is_about(self, topic: Set<Text>) -> Bool {
  names(@heading.title, topic) and not @titles.any(is_conclusion)
}

// "Rebuttal" and "My case" aren't arguments. Nor is "Our model", if the promises are mostly kept
// under run-in headings.
fn Entry.is_argument(self, topics: [Set<Text>], are_most_run_in: Bool) -> Bool {
  if @titles.any(title => rebuts(title) or is_conclusion(title)) { return false }
  @heading.is_numbered_point()
    or topics.any(topic => @is_about(topic))
    or not (are_most_run_in or keywords.of(@heading.title).is_empty())
}
