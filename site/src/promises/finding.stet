// Finds the points that a speech's opening promises.
import ../draft/concluding { is_headed_as_conclusion }
import ../draft/speech { Speech }
import ../spoken/citations
import ./announcing
import ./keywords
import ./matching
import ./roadmap { Roadmap, Said }

// `sentences` has the position of each sentence that makes the promise. `number` is its place in
// the speaker's own count, if they gave it one. A listed one is a bullet, or shares its sentence.
pub data Promise { sentences: List<Int>, wording: Text, number: Int?, is_listed: Bool }

// How many sections make up the opening. If those that are headed like one promise nothing, it runs
// on through the first section to promise something that a later heading names.
pub fn opening_size(speech: Speech) -> Int {
  claim 1 <= result <= speech.sections.size

  headed = headed_opening_size(speech)
  if not promises_in(speech, 0, headed).is_empty() { return headed }
  last_named = matching.last_headings(speech, at => is_headed_as_conclusion(speech, at))
  for position in headed..speech.sections.size {
    if are_named_after(promises_in(speech, position, position + 1), position, last_named) {
      return position + 1
    }
  }

  headed
}

// Whether a heading after this position names any of these promises.
pub fn are_named_after(found: [Promise], position: Int, last_named: Map<Text, Int>) -> Bool {
  matching.own_stems(found)
    .any(stems => stems.any(stem => last_named.get(stem) is some(last) and last > position))
}

// Counts the sections down to the first with text, since those above it have only holds, and any
// after it that are headed like an opening.
pub fn headed_opening_size(speech: Speech) -> Int {
  claim 1 <= result <= speech.sections.size

  var size = 1
  while size < speech.sections.size and not speech.has_text(speech.sections[size - 1]) { size += 1 }
  while size < speech.sections.size and is_opening_title(speech.stacked_title(size)) { size += 1 }
  size
}

fn is_opening_title(title: Str) -> Bool {
  words = keywords.of(title)
  not words.is_empty() and words.all(word => {
    word is "opening" | "statement" | "remarks" | "intro" | "introduction" | "definition"
      | "definitions" | "roadmap" | "outline" | "overview" | "signposting" | "team" | "split"
  })
}

spec fn is_made_before(speech: Speech, promise: Promise, end: Int) -> Bool {
  promise.sentences.size > 0 and every at in promise.sentences { is_spoken_before(speech, at, end) }
}

spec fn is_spoken_before(speech: Speech, at: Int, end: Int) -> Bool {
  0 <= at < min(end, speech.sentences.size) and speech.sentences[at].hold is none
}

pub fn promises(speech: Speech) -> List<Promise> {
  // Each is made by sentences of the opening, and never by a hold.
  claim every promise in result {
    is_made_before(speech, promise, speech.sections[speech.opening_size - 1].to)
  }

  promises_in(speech, 0, speech.opening_size)
}

// The promises in the sections from `first` up to, but not including, `end`.
fn promises_in(speech: Speech, first: Int, end: Int) -> List<Promise> {
  claim every promise in result { is_made_before(speech, promise, speech.sections[end - 1].to) }

  own = own_sentences(speech, first, end)
  var found = Roadmap()
  for at, said in own {
    invariant every position: Int {
      not found.draws_on(position)
        or is_spoken_before(speech, position, speech.sections[end - 1].to)
    }

    if at > 0 { found.look_for_first_step(own[at - 1], said) }
    found.add_points(said)
  }

  found.without_thesis()
}

// The sentences of those sections that could make the speaker's own promises. After "My partner has
// two points", a "First, …" is the partner's until the speaker turns to their own.
pub fn own_sentences(speech: Speech, first: Int, end: Int) -> List<Said> {
  claim every said in result {
    is_spoken_before(speech, said.position, speech.sections[end - 1].to)
  }

  (last, has_run_on) = (speech.sections[end - 1], end > headed_opening_size(speech))
  var own = List<Said>(), is_about_partner = false
  for at in speech.sections[first].from..last.to {
    // The section that the opening ran on for has the speaker's own promises.
    if has_run_on and at == last.from { is_about_partner = false }
    sentence = speech.sentences[at]
    if sentence.is_hold() { continue }
    text = citations.removed(sentence.text())
    if is_about_partner and not announcing.turns_to_self(text) { continue }
    is_about_partner = announcing.hands_to_partner(text)
    own.push(Said { position: at, text, is_item: sentence.setting == :item })
  }

  own
}
