// Gathers an opening's promises a sentence at a time, so that each is counted once.
import ./announcing
import ./finding { Promise }
import ./keywords

// A sentence of the opening, without its sources' marks.
pub data Said { position: Int, text: Text, is_item: Bool }

// A first promise with no number is either the whole case, as "I will prove that bans fail" is, or
// a first step, as "I will first discuss cost" is. Without a sign, it's taken for the case.
pub type Roadmap { promises: List<Promise>, has_first_step: Bool }
  claim every promise in @promises { promise.sentences.size > 0 }

pub fn Roadmap.new() -> Roadmap { Roadmap { promises: [], has_first_step: false } }

// Whether the sentence at this position makes any of the promises.
pub spec fn Roadmap.draws_on(self, position: Int) -> Bool {
  any promise in @promises { promise.sentences.has(position) }
}

// Between two sentences, the only promise so far is a first step if the earlier one made it with
// "I will first", or the later goes on with "I will then".
pub fn Roadmap.look_for_first_step(edit self, earlier: Said, later: Said) {
  [only] = @promises else return
  if not may_be_thesis(only) { return }
  says_first = only.sentences.has(earlier.position) and announcing.says_first_step(earlier.text)
  if says_first or announcing.begins_with_next_step(later.text) { @has_first_step = true }
}

pub fn Roadmap.add_points(edit self, said: Said) {
  claim every at: Int {
    not @draws_on(at) or old @draws_on(at) or at == said.position
  }

  points = @points_in(said)
  is_listed = points.size > 1 or said.is_item
  for (wording, number) in points {
    @add(Promise { sentences: [said.position], wording, number, is_listed })
  }
}

// A list's item is a point with no other signpost, and so is "Next, …" once there's been a first.
fn Roadmap.points_in(self, said: Said) -> List<(Text, Int?)> {
  steps_before = if @has_first_step and @promises.size == 1 { 1 } else { 0 }
  points = announcing.points(said.text, steps_before)
  goes_on = not @promises.is_empty()
    and (said.text.starts_with("Next, ") or said.text.starts_with("Then, "))
  if not points.is_empty() or not (said.is_item or goes_on) { return points }
  [(announcing.item_wording(said.text), (@promises.last()?.number else steps_before) + 1)]
}

// "I will explain why" names no point, and "First, cost" after "cost and safety" names no new one.
fn Roadmap.add(edit self, promise: Promise) {
  require promise.sentences.size > 0
  claim every at: Int {
    not @draws_on(at) or old @draws_on(at) or promise.sentences.has(at)
  }

  if quotes_opponents(promise.wording) or keywords.of(promise.wording).is_empty() { return }
  if @repeated(promise) is some(at) {
    @promises[at].sentences += promise.sentences
  } else {
    @promises.push(promise)
  }
}

// "First, they say it is cheap" counts off one of the other side's points.
fn quotes_opponents(wording: Str) -> Bool {
  words = keywords.words(wording)
  verb = words.find_where(word => word is "say" | "said" | "claim" | "claimed" | "argue" | "argued")
    else return false
  1 <= verb <= 2 and words[verb - 1] is "they" | "opponent" | "opponents"
}

// Which earlier promise this one makes again. It may say more if it comes in that one's turn. Out
// of turn, it has to pick from a list and add nothing.
fn Roadmap.repeated(self, promise: Promise) -> Int? {
  if @has_first_step and goes_back_to(promise, @promises[0]) { return 0 }
  for at, earlier in @promises {
    is_next = at > 0 and @promises[at - 1].sentences.size > earlier.sentences.size
    is_its_turn = earlier.number == promise.number or (earlier.is_listed and is_next)
    if is_its_turn and earlier.sentences != promise.sentences and says_all_of(promise, earlier) {
      return at
    }
  }

  if promise.is_listed { return none }
  @promises.find_where(earlier => earlier.is_listed and says_all_of(earlier, promise))
}

// A first step has no number, so a later "First, …" or list has to be known by its words.
fn goes_back_to(promise: Promise, step: Promise) -> Bool {
  (says_all, adds_nothing) = (says_all_of(promise, step), says_all_of(step, promise))
  if promise.number == 1 and not promise.is_listed {
    says_all or adds_nothing
  } else {
    says_all and adds_nothing
  }
}

fn says_all_of(promise: Promise, other: Promise) -> Bool {
  stems = keywords.stems(promise.wording)
  keywords.stems(other.wording).all(stem => stems.has(stem))
}

// In "I will prove that the ban is wrong. First, …", the first sentence is the whole case, and no
// one section could deliver it.
pub fn Roadmap.without_thesis(take self) -> List<Promise> {
  has_thesis = @promises is [first, second, ..]
    and may_be_thesis(first)
    and not @has_first_step
    and second.number == 1
  if has_thesis { _ = @promises.remove(0) }
  @promises
}

fn may_be_thesis(promise: Promise) -> Bool {
  promise.number is none and not keywords.stems(promise.wording).has("rebut")
}
