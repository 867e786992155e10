// A speech, as a run of sentences that's divided into sections.
import ../spoken/phrases { Phrase }
import ./headings { Heading, title_joint }
import ./holds { Hold }

// How a sentence is set on the page. An item begins a line of a list, whose mark isn't spoken.
pub type Setting = run_on | paragraph | item

// A hold takes a place among the sentences, since it's timed and struck like one. Its line is its
// only phrase, and has no beats.
pub data Sentence { phrases: List<Phrase>, setting: Setting, hold: Hold? = none }

pub fn Sentence.is_hold(self) -> Bool { @hold is not none }

pub fn Sentence.is_poi(self) -> Bool { @hold?.kind == :poi }

pub fn Sentence.text(self) -> Text { @phrases.map(phrase => phrase.text).join("") }

pub fn Sentence.beats(self) -> Int {
  claim result >= 0

  @phrases.sum(phrase => Int(phrase.beats))
}

// A section has the sentences from `from` up to, but not including, `to`. Only the first can be
// without a heading. `depth` is how many headings it comes under, so a subheading's is above 0.
pub data Section { heading: Heading?, from: Size, to: Size, depth: Size = 0 }

pub fn Section.title(self) -> Text { @heading?.title else "Opening" }

pub fn Section.is_empty(self) -> Bool { @from == @to }

// This goes by the headings, since it's needed before the depths are known.
pub fn Section.outranks(self, later: Section) -> Bool {
  @heading is some(own)
    and later.heading is some(other)
    and own.takes_in(other)
    and not other.follows_unwritten
}

// A stage direction isn't spoken. It stands in a section, before the sentence at a position, or at
// the section's end.
pub data Direction { text: Text, section: Int, before: Int }

pub type Content = heading(Heading) | sentence(Sentence) | direction(Text) | hold(Text, Hold)

// Each of `sections` stops at the next heading, even a subheading. The first `opening_size` of them
// make up the opening.
pub type Speech {
  pub readonly sentences: List<Sentence>,
  pub readonly sections: List<Section>,
  pub readonly directions: List<Direction> = [],
  pub readonly opening_size: Int = 1,
}
  // Every sentence is in exactly one section, which is why their times add up to the whole.
  claim @sections.size > 0
  claim @sections[0].from == 0 and @sections[@sections.size - 1].to == @sentences.size
  claim every i in 1..@sections.size { @sections[i].from == @sections[i - 1].to }
  claim every section in @sections { section.from <= section.to <= @sentences.size }
  claim every j in 0..@sections.size {
    every i in 0..=j { @sections[i].to <= @sections[j].to }
  }
  claim @sections[0].depth == 0
  claim 1 <= @opening_size <= @sections.size

pub fn Speech.new() -> Speech {
  Speech { sentences: [], sections: [Section { heading: none, from: 0, to: 0 }] }
}

pub fn Speech.add(edit self, content: Content) {
  match content {
    :heading(heading) => @add_heading(heading)
    :sentence(sentence) => @add_sentence(sentence)
    :hold(text, hold) => @add_sentence(Sentence {
      phrases: [Phrase { text, spoken: none, beats: 0 }],
      setting: :run_on,
      hold,
    })
    :direction(text) =>
      @directions.push(Direction { text, section: @sections.size - 1, before: @sentences.size })
  }
}

fn Speech.add_sentence(edit self, take sentence: Sentence) {
  @sentences.push(sentence)
  @sections[@sections.size - 1].to = @sentences.size
}

// Headings with nothing between them head the same section if they're above all the text, or are
// really one, such as "Point two" and "Cost".
fn Speech.add_heading(edit self, heading: Heading) {
  last = @sections[@sections.size - 1]
  if last.is_empty()
      and (@sentences.all(it => it.is_hold()) or (last.heading?.is_joined_to(heading) else false)) {
    @join_heading(heading)
  } else {
    @sections.push(Section { heading, from: @sentences.size, to: @sentences.size })
  }
}

// Adds a heading to the last section's own.
pub fn Speech.join_heading(edit self, heading: Heading) {
  last = @sections.size - 1
  @sections[last].heading = @sections[last].heading.map(first => Heading {
    ..first,
    title: "{first.title}{title_joint}{heading.title}",
  }) else heading
}

// Subheadings are found only after the opening, so that a title can't swallow the speech.
pub fn Speech.nest_after_opening(edit self, size: Int) {
  require 1 <= size <= @sections.size

  @opening_size = size
  depths = headings.depths(@sections[size..].filter_map(section => section.heading))
  for at, depth in depths { @sections[size + at].depth = depth }
}

// A section's first sentence that isn't a hold.
pub fn Speech.first_written(self, section: Section) -> read Sentence? {
  @sentences[section.from..section.to].first_where(it => not it.is_hold())
}

pub fn Speech.has_text(self, section: Section) -> Bool { @first_written(section) is not none }

pub fn Speech.directions_at(self, section: Int, before: Int) -> List<Text> {
  @directions.filter(it => it.section == section and it.before == before).map(it => it.text)
}

// Whether `inner` is the section `outer` itself, or lies under its heading.
pub spec fn is_within(speech: Speech, inner: Int, outer: Int) -> Bool {
  0 <= outer <= inner < speech.sections.size
    and every at in outer + 1..=inner { speech.sections[at].depth > speech.sections[outer].depth }
}

// The position of a section's last subheading, or its own if it has none.
pub fn Speech.last_within(self, position: Int) -> Int {
  require 0 <= position < @sections.size
  claim is_within(self, result, position) and not is_within(self, result + 1, position)

  var last = position
  while last + 1 < @sections.size and @sections[last + 1].depth > @sections[position].depth {
    last += 1
  }

  last
}

// A section together with the text of all its subheadings.
pub fn Speech.whole(self, position: Int) -> Section {
  claim result.heading == @sections[position].heading and result.depth == @sections[position].depth
  claim result.from == @sections[position].from

  // It leaves out none of its subheadings, and takes in nothing after them.
  claim every inner, section in @sections {
    if is_within(self, inner, position) { section.to <= result.to }
  }

  claim any inner, section in @sections {
    is_within(self, inner, position) and section.to == result.to
  }

  Section { ..@sections[position], to: @sections[@last_within(position)].to }
}

// The titles that a section comes under, and then its own.
pub fn Speech.titles_down_to(self, position: Int) -> List<Text> {
  var titles = List<Text>(), depth = @sections[position].depth
  for at in reverse 0..=position {
    section = @sections[at]
    if section.depth > depth { continue }
    titles.insert(0, section.title())
    if section.depth == 0 { break }
    depth = section.depth - 1
  }

  titles
}

// A heading and its subheadings name one subject if there's no text between them, as "## Rebuttal"
// and "### Cost" do, so this joins their titles. A subpoint or a label isn't added to those above.
pub fn Speech.stacked_title(self, position: Int) -> Text {
  own = @sections[position]
  var top = position, end = position + 1
  while top > 0 and not @has_text(@sections[top - 1]) { top -= 1 }
  while not @has_text(@sections[end - 1])
      and @sections.get(end) is some(below)
      and own.outranks(below)
      and below.heading?.role == :plain {
    end += 1
  }

  above = @sections[top..position].filter(section => section.outranks(own))
  (above + @sections[position..end]).map(section => section.title()).join(" ")
}
