// A section's heading, and which headings come under which.
import unicode
import ./edition { Edition }

// `marks` is how many # it was written with.
pub data Heading { title: Text, marks: Size }

pub fn Heading.new(written: Str) -> Heading {
  Heading {
    title: unicode.trim_where(written, c => c is '#' | '*' | ':' | ' '),
    marks: unicode.split_prefix_where(written, c => c == '#').0.size,
  }
}

fn Heading.level(self) -> Int { max(1, @marks) }

pub fn Heading.is_subpoint(self) -> Bool {
  ["subpoint", "sub-point"].any(label => @title.lower_ascii().starts_with(label))
}

fn Heading.is_bare_label(self) -> Bool {
  words = @title.lower_ascii().words().list().map(word => "{word}")
  words is ["point" | "argument" | "contention" | "subpoint" | "sub-point", _]
}

// Whether a heading straight below this one is the rest of it, as "Cost" is after "Point two".
pub fn Heading.is_continued_by(self, below: Heading, rules: Edition) -> Bool {
  if rules.joins_all_headings { return true }
  is_peer = not @is_subpoint() and @level() == below.level()
  not below.is_subpoint() and (is_peer or (@is_bare_label() and below.marks == 0))
}

fn Heading.takes_in(self, later: Heading) -> Bool {
  later.level() > @level() or (later.is_subpoint() and not @is_subpoint())
}

// How many headings each one comes under.
pub fn depths(headings: [Heading]) -> List<Size> {
  claim result.size == headings.size

  var found = List<Size>(), open = List<Heading>()
  for heading in headings {
    open.truncate(open.find_where(above => not above.takes_in(heading)) else open.size)
    found.push(open.size)
    open.push(heading)
  }

  found
}
