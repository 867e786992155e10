// A section's heading, and which headings come under which.
import unicode
import ../promises/keywords
import ../promises/signposts { is_point_noun, is_section_noun }
import ./concluding
import ./continuing { continues }
import ./leads { is_numbering, lower_words }

// A label, such as "Evidence:", names a step in the argument above it.
pub type Role = plain | subpoint | label

// `marks` is how many # it was written with, which is taken to be one if it ran into its paragraph.
// A stock one is just Rebuttal or a name for a conclusion. One that follows an unwritten heading is
// neither joined to that nor put under it.
pub data Heading {
  title: Text,
  marks: Size,
  is_run_in: Bool,
  role: Role,
  is_stock: Bool,
  follows_unwritten: Bool = false,
}

pub fn Heading.new(written: Str, is_run_in: Bool = false) -> Heading {
  title = unicode.trim_where(written, c => c is '#' | '*' | ':' | ' ')
  marks = unicode.split_prefix_where(written, c => c == '#').0.size
  lower = title.lower_ascii()
  role: Role = if ["subpoint", "sub-point", "sub point"].any(word => lower.starts_with(word)) {
    :subpoint
  } else if (marks == 0 or is_run_in) and is_label_title(title) {
    :label
  } else {
    :plain
  }

  Heading { title, marks, is_run_in, role, is_stock: is_stock_title(lower) }
}

pub fn is_stock_title(lower: Str) -> Bool {
  lower == "rebuttal" or concluding.stock_titles.has(lower)
}

const label_words: List<Text> = [
  "claim", "warrant", "evidence", "example", "explanation", "analysis", "mechanism", "link",
  "impact",
]

// This stands between the titles of two headings that are read as one.
pub const title_joint = " · "

pub fn is_label_title(title: Str) -> Bool {
  lower = continuing.subjects(title).first() else title.lower_ascii()
  label_words.has(lower) or label_words.has(lower.trim_suffix("s"))
}

pub fn Heading.level(self) -> Int { max(1, @marks) }

pub fn Heading.is_subpoint(self) -> Bool { @role == :subpoint }

pub fn Heading.is_label(self) -> Bool { @role == :label }

// "Point two" and "Subpoint A" name no subject.
fn Heading.is_bare(self) -> Bool {
  words = lower_words(@title)
  (words is [noun, _] and (is_section_noun(noun) or noun is "subpoint" | "sub-point"))
    or (@is_subpoint() and words is ["sub", "point", _])
}

// Whether a heading straight below this one is the rest of it, as "Cost" is after "Point two".
pub fn Heading.is_joined_to(self, below: Heading) -> Bool {
  not @is_ended_by(below) and @is_level_with(below)
}

// Whether a heading straight below this one is of the same rank, and so no subheading.
pub fn Heading.is_level_with(self, below: Heading) -> Bool {
  is_peer = not @is_subpoint() and @level() == below.level()
  not below.is_subpoint() and (is_peer or (@is_bare() and below.marks == 0))
}

// Whether a heading straight below this one plainly begins the next section.
fn Heading.is_ended_by(self, below: Heading) -> Bool {
  if below.follows_unwritten { return true }
  if @number() is some(own) and below.number() is some(next) and own < next { return true }
  is_below_marked = below.marks > 0 and not below.is_run_in
  if @is_label() {
    return is_below_marked
      or below.is_unmistakable()
      or not continuing.subjects(below.title).is_empty()
  }

  below.is_stock or (@marks > 0 and is_below_marked and not @is_bare())
}

pub fn Heading.is_unmistakable(self) -> Bool { @number() is not none or @is_stock }

// Gives the 2 of "2. Cost", "Point two" or "Second argument".
fn Heading.number(self) -> Int? {
  if keywords.words(@title) is [first, second, ..] {
    if is_point_noun(first) { return keywords.number_named(second) }
    if is_point_noun(second) { return keywords.ordinal(first) }
  }

  (digits, rest) = unicode.split_prefix_where(@title, c => c.is_digit())
  if rest.first_bytes(2) is ". " | ") " { digits.parse_digits(10) } else { none }
}

// Such as "2. Cost", "Point B: Cost" or "My second argument".
pub fn Heading.is_numbered_point(self) -> Bool {
  words = keywords.words(@title)
  @number() is not none
    or (words is [noun, next, ..] and is_point_noun(noun) and is_numbering(next))
    or (words is ["my" | "our", nth, noun, ..] and is_point_noun(noun) and is_numbering(nth))
}

pub fn Heading.takes_in(self, later: Heading) -> Bool {
  if later.is_label() { return not @is_label() }
  later.level() > @level() or (later.is_subpoint() and not @is_subpoint())
}

// How many headings each one comes under.
pub fn depths(headings: [Heading]) -> List<Size> {
  claim result.size == headings.size

  var found = List<Size>(), open = List<Heading>()
  for heading in headings {
    if heading.follows_unwritten { _ = open.pop() }
    open.truncate(heading.depth_under(open))
    found.push(open.size)
    open.push(heading)
  }

  found
}

// `open` has the heading before this one, after all those that it comes under.
fn Heading.depth_under(self, open: [Heading]) -> Int {
  if open.find_last_where(above => continues(@title, above.title)) is some(at) { return at + 1 }
  if @is_label() {
    return (open.find_last_where(above => above.takes_in(self)) else -1) + 1
  }

  open.find_where(above => not above.takes_in(self)) else open.size
}
