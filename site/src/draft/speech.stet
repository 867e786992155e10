// A speech, as a run of sentences that's divided into sections.
import ../spoken/phrases { Phrase }

// How a sentence is set on the page. An item begins a line of a list, whose mark isn't spoken.
pub type Setting = run_on | paragraph | item

pub data Sentence { phrases: List<Phrase>, setting: Setting }

pub fn Sentence.text(self) -> Text { @phrases.map(phrase => phrase.text).join("") }

pub fn Sentence.beats(self) -> Int {
  claim result >= 0

  @phrases.sum(phrase => Int(phrase.beats))
}

// A section has the sentences from `from` up to, but not including, `to`. Only the first can be
// without a heading.
pub data Section { heading: Text?, from: Size, to: Size }

pub fn Section.title(self) -> Text { @heading else "Opening" }

pub type Speech { pub readonly sentences: List<Sentence>, pub readonly sections: List<Section> }
  // Every sentence is in exactly one section, which is why their times add up to the whole.
  claim @sections.size > 0
  claim @sections[0].from == 0 and @sections[@sections.size - 1].to == @sentences.size
  claim every i in 1..@sections.size { @sections[i].from == @sections[i - 1].to }
  claim every section in @sections { section.from <= section.to <= @sentences.size }

pub fn Speech.new() -> Speech {
  Speech { sentences: [], sections: [Section { heading: none, from: 0, to: 0 }] }
}

pub fn Speech.add_sentence(edit self, take sentence: Sentence) {
  @sentences.push(sentence)
  @sections[@sections.size - 1].to = @sentences.size
}

// Headings with nothing between them, such as "Point two" and "Cost", head the same section.
pub fn Speech.add_heading(edit self, heading: Str) {
  last = @sections.size - 1
  if @sections[last].from < @sentences.size {
    @sections.push(Section { heading, from: @sentences.size, to: @sentences.size })
  } else {
    @sections[last].heading =
      @sections[last].heading.map(above => "{above} · {heading}") else heading
  }
}
