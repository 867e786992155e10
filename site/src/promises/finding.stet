// Finds the points that a speech's opening promises.
import ../draft/edition { Edition, latest }
import ../draft/speech { Sentence, Speech }
import ../spoken/citations
import ./keywords
import ./announcing
import ./matching

// `sentences` has the position of each sentence that makes the promise. `number` is its place in
// the speaker's own count, if they gave it one. A listed one is a bullet, or shares its sentence.
// A first step could pass for the whole case, but says "I will first" or has "I will then" after
// it.
pub data Promise {
  sentences: List<Int>,
  wording: Text,
  number: Int?,
  is_listed: Bool,
  is_first_step: Bool = false,
}

// How many sections make up the opening. If those that are headed like one promise nothing, it runs
// on through the first section to promise something that a later heading names.
pub fn opening_size(speech: Speech, rules: Edition) -> Int {
  claim 1 <= result <= speech.sections.size

  headed = headed_opening_size(speech)
  if not promises_in(speech, 0, headed, rules).is_empty() { return headed }
  last_named = matching.last_headings(speech, rules)
  for position in headed..speech.sections.size {
    for stems in matching.own_stems(promises_in(speech, position, position + 1, rules)) {
      if stems.any(stem => last_named.get(stem) is some(last) and last > position) {
        return position + 1
      }
    }
  }

  headed
}

// Counts the sections down to the first with text, since those above it have only holds, and any
// after it that are headed like an opening.
fn headed_opening_size(speech: Speech) -> Int {
  claim 1 <= result <= speech.sections.size

  var size = 1
  while size < speech.sections.size and not speech.has_text(speech.sections[size - 1]) { size += 1 }
  while size < speech.sections.size and is_opening_title(speech.stacked_title(size)) { size += 1 }
  size
}

fn is_opening_title(title: Str) -> Bool {
  words = keywords.of(title)
  not words.is_empty() and words.all(word => {
    word is "opening" | "statement" | "remarks" | "intro" | "introduction" | "definition"
      | "definitions" | "roadmap" | "outline" | "overview" | "signposting" | "team" | "split"
  })
}

spec fn is_made_before(speech: Speech, promise: Promise, end: Int) -> Bool {
  promise.sentences.size > 0 and every at in promise.sentences {
    0 <= at < min(end, speech.sentences.size) and speech.sentences[at].hold is none
  }
}

pub fn promises(speech: Speech, rules: Edition = latest) -> List<Promise> {
  // Each is made by sentences of the opening, and never by a hold.
  claim every promise in result {
    is_made_before(speech, promise, speech.sections[speech.opening_size - 1].to)
  }

  promises_in(speech, 0, speech.opening_size, rules)
}

// The promises in the sections from `first` up to, but not including, `end`.
fn promises_in(speech: Speech, first: Int, end: Int, rules: Edition) -> List<Promise> {
  claim every promise in result { is_made_before(speech, promise, speech.sections[end - 1].to) }

  (last, has_run_on) = (speech.sections[end - 1], end > headed_opening_size(speech))
  var found = List<Promise>(), is_about_partner = false
  for at in speech.sections[first].from..last.to {
    sentence = speech.sentences[at]
    text = citations.removed(sentence.text())

    // The section that the opening ran on for has the speaker's own promises.
    if has_run_on and at == last.from { is_about_partner = false }
    if sentence.is_hold() { continue }

    // After "My partner has two points", a "First, …" is the partner's until the speaker turns to
    // their own.
    if not is_about_partner or announcing.turns_to_self(text) {
      if may_be_first_step(found, rules) and announcing.begins_with_next_step(text) {
        found[0].is_first_step = true
      }

      points = points_in(sentence, found)
      is_listed = points.size > 1 or sentence.setting == :item
      for (wording, number) in points {
        add(edit found, Promise { sentences: [at], wording, number, is_listed })
      }

      if may_be_first_step(found, rules)
          and found[0].sentences.has(at)
          and announcing.says_first_step(text) {
        found[0].is_first_step = true
      }

      is_about_partner = announcing.hands_to_partner(text)
    }
  }

  without_thesis(found)
}

fn may_be_first_step(found: [Promise], rules: Edition) -> Bool {
  rules.keeps_first_steps() and found is [only] and only.may_be_thesis()
}

// A list's item is a point with no other signpost, and so is "Next, …" once there's been a first.
fn points_in(sentence: Sentence, earlier: [Promise]) -> List<(Text, Int?)> {
  text = citations.removed(sentence.text())
  steps_before = if earlier is [only] and only.is_first_step { 1 } else { 0 }
  points = announcing.points(text, steps_before)
  goes_on = not earlier.is_empty() and (text.starts_with("Next, ") or text.starts_with("Then, "))
  if not points.is_empty() or not (sentence.setting == :item or goes_on) { return points }
  [(announcing.item_wording(text), (earlier.last()?.number else steps_before) + 1)]
}

// "First, they say it is cheap" counts off one of the other side's points.
fn quotes_opponents(wording: Str) -> Bool {
  words = keywords.words(wording)
  verb = words.find_where(word => word is "say" | "said" | "claim" | "claimed" | "argue" | "argued")
    else return false
  1 <= verb <= 2 and words[verb - 1] is "they" | "opponent" | "opponents"
}

// "I will explain why" names no point, and "First, cost" after "cost and safety" names no new one.
fn add(edit found: List<Promise>, promise: Promise) {
  if quotes_opponents(promise.wording) or keywords.of(promise.wording).is_empty() { return }
  if repeated(found, promise) is some(at) {
    found[at].sentences += promise.sentences
  } else {
    found.push(promise)
  }
}

// Which earlier promise this one makes again. It may say more if it comes in that one's turn. Out
// of turn, it has to pick from a list and add nothing.
fn repeated(found: [Promise], promise: Promise) -> Int? {
  for at, earlier in found {
    if earlier.is_first_step and promise.goes_back_to(earlier) { return at }
    is_next = at > 0 and found[at - 1].sentences.size > earlier.sentences.size
    is_its_turn = earlier.number == promise.number or (earlier.is_listed and is_next)
    if is_its_turn and earlier.sentences != promise.sentences and promise.says_all_of(earlier) {
      return at
    }
  }

  if promise.is_listed { return none }
  found.find_where(earlier => earlier.is_listed and earlier.says_all_of(promise))
}

// A first step has no number, so a later "First, …" or list has to be known by its words.
fn Promise.goes_back_to(self, step: Promise) -> Bool {
  (says_all, adds_nothing) = (@says_all_of(step), step.says_all_of(self))
  if @number == 1 and not @is_listed { says_all or adds_nothing } else { says_all and adds_nothing }
}

fn Promise.says_all_of(self, other: Promise) -> Bool {
  stems = keywords.stems(@wording)
  keywords.stems(other.wording).all(stem => stems.has(stem))
}

// In "I will prove that the ban is wrong. First, …", the first sentence is the whole case, and no
// one section could deliver it.
fn without_thesis(take found: List<Promise>) -> List<Promise> {
  if found is [first, second, ..]
      and first.may_be_thesis()
      and not first.is_first_step
      and second.number == 1 {
    _ = found.remove(0)
  }

  found
}

fn Promise.may_be_thesis(self) -> Bool {
  @number is none and not keywords.stems(@wording).has("rebut")
}
