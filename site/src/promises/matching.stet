// Links each promise to the section that delivers it. A wrong link could stamp a point heard that
// isn't in the speech at all, so a promise with no good match is left without one.
import unicode
import ../draft/concluding { is_in_conclusion, only_sums_up }
import ../draft/continuing
import ../draft/headings { is_label_title, title_joint }
import ../draft/speech { Section, Speech }
import ./finding { Promise }
import ./keywords

pub type Reason = heading_word(Text) | first_sentence | same_number | by_hand

// `section` is a position in the speech's sections.
pub data Link { section: Int, reason: Reason }

// A lower rank is a better match. It has the kind of match, its strength and the heading's length.
type Candidate { promise: Int, link: Link, rank: (Int, Int, Int) }

// This puts a match after the three kinds that `Clues.compare` gives. An argument and a rebuttal
// can be on one subject, and neither delivers the other if there's any choice.
const last_resort = 3

// The section exists, and isn't part of the opening, which can't deliver its own promises.
spec fn is_in_body(speech: Speech, link: Link) -> Bool {
  speech.opening_size <= link.section < speech.sections.size
}

// Gives a link or none for each promise. The best matches choose first.
pub fn links(speech: Speech, promises: [Promise]) -> List<Link?> {
  claim result.size == promises.size
  claim every best in result {
    if best is some(link) { is_in_body(speech, link) }
  }

  // The harm would be a point that's stamped heard because the speaker summed it up.
  claim every best in result {
    if best is some(link) { not is_in_conclusion(speech, link.section) }
  }

  var found: List<Link?> = List.filled(promises.size, none)

  // Of two sections that match equally well, the later gives the more cautious stamp.
  for candidate in candidates(speech, promises).sorted_by(it => (it.rank, -it.link.section)) {
    invariant every best in found {
      if best is some(link) {
        is_in_body(speech, link) and not is_in_conclusion(speech, link.section)
      }
    }

    section = candidate.link.section
    is_free = not found.any(link => link?.section == section) or is_joint(speech.sections[section])
    if is_free and found[candidate.promise] is none { found[candidate.promise] = candidate.link }
  }

  found.map(best => best.map(link => Link {
    ..link,
    section: continuing.last_part(speech, link.section),
  }))
}

fn candidates(speech: Speech, promises: [Promise]) -> List<Candidate> {
  claim every it in result {
    is_in_body(speech, it.link) and not is_in_conclusion(speech, it.link.section)
  }

  stems = own_stems(promises)
  var found = List<Candidate>()
  for section in speech.opening_size..speech.sections.size {
    invariant every it in found {
      is_in_body(speech, it.link) and not is_in_conclusion(speech, it.link.section)
    }

    if only_sums_up(speech, section) { continue }
    clues = Clues(speech, section)
    titles = speech.titles_down_to(section)
    is_rebuttal = titles.any(title => rebuts(title))

    // Any argument may have an "Impact", so the one under "Cost" isn't "the health impact".
    is_labelled = titles is [_, .., own] and is_label_title(own.cut_text(title_joint).0)
    for promise in 0..promises.size {
      number = promises[promise].number else (promise + 1)
      (reason, (kind, strength, length)) = clues.compare(stems[promise], number) else continue
      is_astray = is_rebuttal != rebuts(promises[promise].wording)
        or (is_labelled and not names(titles[0], stems[promise]))
      rank = (if is_astray { kind + last_resort } else { kind }, strength, length)
      found.push(Candidate { promise, link: Link { section, reason }, rank })
    }
  }

  found.filter(inner => not found.any(outer => is_whole_argument(speech, outer, inner, found)))
}

pub fn rebuts(text: Str) -> Bool { keywords.stems(text).has("rebut") }

pub fn names(title: Str, stems: Set<Text>) -> Bool {
  keywords.stems(title).any(stem => stems.has(stem))
}

// If a heading matches a promise as strongly as its subheading does, the subheading is only a part
// of the argument. That isn't so if the heading has another promise's best match under it too.
fn is_whole_argument(speech: Speech, outer: Candidate, inner: Candidate, all: [Candidate]) -> Bool {
  is_as_strong = (outer.rank.0, outer.rank.1) == (inner.rank.0, inner.rank.1)
  if outer.promise != inner.promise or not is_as_strong { return false }
  (first, last) = (outer.link.section, speech.last_within(outer.link.section))
  first < inner.link.section <= last and not all.any(other => {
    other.promise != outer.promise
      and other.rank.0 <= outer.rank.0
      and first <= other.link.section <= last
      and not all.any(better => better.promise == other.promise and better.rank < other.rank)
  })
}

// For each stem, the last section whose heading has it.
pub fn last_headings(speech: Speech, is_left_out: fn(Int) -> Bool) -> Map<Text, Int> {
  var last = Map<Text, Int>()
  for section in 1..speech.sections.size {
    if is_left_out(section) { continue }
    for stem in keywords.stems(speech.sections[section].title()) { last[stem] = section }
  }

  last
}

// A word that's in two promises, like "phones" in a debate about phones, can't tell them apart.
pub fn own_stems(promises: [Promise]) -> List<Set<Text>> {
  all = promises.map(promise => keywords.stems(promise.wording))
  all.map(stems => Set.of(stems.filter(stem => all.count(other => other.has(stem)) == 1)))
}

// A section headed "Health and safety" can deliver two points.
fn is_joint(section: Section) -> Bool {
  [" and ", " & ", ", "].any(joint => section.title().lower_ascii().contains(joint))
}

// What a section shows of its subject. `stacked` has the words of its stacked title.
type Clues { heading: List<Text>, stacked: List<Text>, first_stems: Set<Text>, number: Int? }

fn Clues.new(speech: Speech, position: Int) -> Clues {
  (section, stacked) = (speech.sections[position], speech.stacked_title(position))
  body = if only_groups(section) { section } else { speech.whole(position) }
  first = speech.first_written(body)?.text() else ""
  Clues {
    heading: keywords.of(section.title()),
    stacked: keywords.of(stacked),
    first_stems: Set.of(keywords.stems(unicode.words(first).join(" "))),
    number: number_in(stacked),
  }
}

// A heading such as "Arguments" only groups its subheadings, so their text isn't about it.
pub fn only_groups(section: Section) -> Bool {
  keywords.of(section.title()).is_empty() and number_in(section.title()) is none
}

fn number_in(title: Str) -> Int? {
  keywords.words(title).filter_map(word => keywords.number_named(word)).first()
}

fn Clues.compare(self, stems: Set<Text>, number: Int) -> (Reason, (Int, Int, Int))? {
  shared = @heading.filter(word => stems.has(keywords.stem(word)))
  if shared.first() is some(word) {
    return (:heading_word(word), (0, -shared.size, @stacked.size))
  }

  echoed = stems.count(stem => @first_stems.has(stem))
  if echoed >= 2 or (echoed == 1 and @stacked.is_empty()) {
    return (:first_sentence, (1, -echoed, 0))
  }

  if @stacked.is_empty() and @number == number { (:same_number, (2, 0, 0)) } else { none }
}
