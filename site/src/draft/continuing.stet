// A heading such as "Cost (continued)" goes on with an earlier section.
import unicode
import ./concluding { is_in_conclusion }
import ./headings { title_joint }
import ./speech { Speech }

pub fn continues(later: Str, earlier: Str) -> Bool {
  subjects(later).any(subject => wordings(earlier).has(subject))
}

// What a title says that it continues, such as the "cost" of "Cost, cont'd".
pub fn subjects(title: Str) -> List<Text> {
  if not title.lower_ascii().contains("cont") { return [] }
  wordings(title).flat_map(words => ["continued", "contd"].filter_map(marker => {
    "{words.strip_suffix(" {marker}") else try words.strip_prefix("{marker} ")}"
  }))
}

// A title without its capitals and punctuation, and each of the titles that were joined to make it.
fn wordings(title: Str) -> List<Text> {
  lower = unicode.lower(title).replace("'", "").replace("’", "")
  ([lower[..]].list() + lower.split_text(title_joint)).map(part => {
    unicode
      .split_where(part, c => not unicode.is_letter(c) and not c.is_digit())
      .filter(word => word != "")
      .join(" ")
  })
}

// The section in which this one's argument ends. A continuation that's one of its subheadings is
// already part of it, and one in a conclusion only sums it up.
pub fn last_part(speech: Speech, position: Int) -> Int {
  require 0 <= position < speech.sections.size
  claim position <= result < speech.sections.size
  claim result == position or not is_in_conclusion(speech, result)

  // The harm would be a continuation that gets a point heard sooner.
  claim speech.whole(position).to <= speech.whole(result).to

  first = origin(speech, position) else position
  var last = position
  for at in position + 1..speech.sections.size {
    invariant last == position
      or (speech.last_within(position) < last and not is_in_conclusion(speech, last))

    continued = origin(speech, at) else continue
    if is_in_conclusion(speech, at) { continue }
    if (continued == first or continued == last) and speech.last_within(last) < at { last = at }
  }

  last
}

// The section that this one continues. Of several with its title, that's the one that it comes
// under, unless that has more # marks, or else the nearest of the highest rank.
fn origin(speech: Speech, position: Int) -> Int? {
  title = speech.sections[position].title()
  if subjects(title).is_empty() { return none }
  var found = List<Int>()
  for at in speech.opening_size..position {
    if continues(title, speech.sections[at].title()) { found.push(at) }
  }

  found.last_where(
    at => position <= speech.last_within(at)
      and not speech.sections[position].outranks(speech.sections[at])
  ) else found.min_by(at => (speech.sections[at].depth, -at))
}
