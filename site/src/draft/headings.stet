// A section's heading, and which headings come under which.
import unicode
import ../promises/keywords
import ../promises/signposts { is_point_noun }
import ./edition { Edition }

// `marks` is how many # it was written with, which is taken to be one if it ran into its paragraph.
pub data Heading { title: Text, marks: Size, is_run_in: Bool = false }

pub fn Heading.new(written: Str) -> Heading {
  Heading {
    title: unicode.trim_where(written, c => c is '#' | '*' | ':' | ' '),
    marks: unicode.split_prefix_where(written, c => c == '#').0.size,
  }
}

fn Heading.level(self) -> Int { max(1, @marks) }

pub fn Heading.is_subpoint(self) -> Bool {
  ["subpoint", "sub-point"].any(label => @title.lower_ascii().starts_with(label))
}

fn Heading.is_bare_label(self) -> Bool {
  words = @title.lower_ascii().words().list().map(word => "{word}")
  words is ["point" | "argument" | "contention" | "subpoint" | "sub-point", _]
}

// Whether a heading straight below this one is the rest of it, as "Cost" is after "Point two".
pub fn Heading.is_continued_by(self, below: Heading, rules: Edition) -> Bool {
  if rules.joins_all_headings() { return true }
  if rules.has_unwritten_sections() and @is_ended_by(below) { return false }
  is_peer = not @is_subpoint() and @level() == below.level()
  not below.is_subpoint() and (is_peer or (@is_bare_label() and below.marks == 0))
}

// Whether a heading straight below this one plainly begins the next section.
fn Heading.is_ended_by(self, below: Heading) -> Bool {
  if @number() is some(own) and below.number() is some(next) and own < next { return true }
  are_both_marked = @marks > 0 and below.marks > 0 and not below.is_run_in
  below.is_stock() or (are_both_marked and not @is_bare_label())
}

pub fn Heading.is_unmistakable(self) -> Bool { @number() is not none or @is_stock() }

// Gives the 2 of "2. Cost", "Point two" or "Second argument".
fn Heading.number(self) -> Int? {
  if keywords.words(@title) is [first, second, ..] {
    if is_point_noun(first) { return keywords.number_named(second) }
    if is_point_noun(second) { return keywords.ordinal(first) }
  }

  (digits, rest) = unicode.split_prefix_where(@title, c => c.is_digit())
  if rest.first_bytes(2) is ". " | ") " { digits.parse_digits(10) } else { none }
}

fn Heading.is_stock(self) -> Bool { @title.lower_ascii() is "rebuttal" | "conclusion" }

pub fn Heading.takes_in(self, later: Heading) -> Bool {
  later.level() > @level() or (later.is_subpoint() and not @is_subpoint())
}

// How many headings each one comes under.
pub fn depths(headings: [Heading]) -> List<Size> {
  claim result.size == headings.size

  var found = List<Size>(), open = List<Heading>()
  for heading in headings {
    open.truncate(open.find_where(above => not above.takes_in(heading)) else open.size)
    found.push(open.size)
    open.push(heading)
  }

  found
}
