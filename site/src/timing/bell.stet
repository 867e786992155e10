// Where the bell falls, and what that means for each section.
import ../draft/speech { Section }
import ./pace { ticks_a_second, whole_seconds }
import ./timeline { Timeline, ticks_before }

// The time limit, in seconds.
pub type Limit = Int where 1 <= it <= 3600

pub table Stamp | label: Str {
  heard         | "Heard"
  cut_short     | "Cut short"
  never_reached | "Never reached"
  nothing_left  | "Nothing said"
  no_section    | "No section"
}

// Whether the speaker gets to this position before the bell, by the true time and not a rounded
// one.
pub spec fn is_before_bell(timeline: Timeline, limit: Limit, position: Int) -> Bool {
  ticks_before(timeline.speech, timeline.cuts, timeline.pace, position) < limit * ticks_a_second
}

// Whether there's anything to say in a section, once the struck sentences are left out. A live hold
// is something to say, and a POI isn't.
pub spec fn says_something(timeline: Timeline, section: Section) -> Bool {
  any i in section.from..section.to {
    i < timeline.speech.sentences.size
      and not timeline.cuts.has(i)
      and timeline.speech.sentences[i].hold?.kind != :poi
  }
}

fn is_silent(timeline: Timeline, section: Section) -> Bool {
  require section.to <= timeline.speech.sentences.size
  claim result == not says_something(timeline, section)

  for at in section.from..section.to {
    if not timeline.cuts.has(at) and not timeline.speech.sentences[at].is_poi() { return false }
  }

  true
}

// A section with nothing left to say may end before the bell, but it delivers nothing.
pub fn stamp(timeline: Timeline, limit: Limit, section: Section) -> Stamp {
  require section.from <= section.to <= timeline.speech.sentences.size
  spec is_said = says_something(timeline, section)
  claim (result == :heard) == (is_said and is_before_bell(timeline, limit, section.to))
  claim (result == :never_reached)
    == (is_said and not is_before_bell(timeline, limit, section.from))
  claim (result == :nothing_left) == not is_said
  claim result != :no_section

  if is_silent(timeline, section) { return :nothing_left }
  if timeline.clock(section.to) < limit { return :heard }
  if timeline.clock(section.from) < limit { :cut_short } else { :never_reached }
}

// The sentence that's being spoken when the bell rings, or none if the speech is over by then.
pub fn interrupted(timeline: Timeline, limit: Limit) -> Int? {
  claim (result is none) == is_before_bell(timeline, limit, timeline.speech.sentences.size)
  claim if result is some(at) {
    0 <= at < timeline.speech.sentences.size
      and not timeline.cuts.has(at)
      and is_before_bell(timeline, limit, at)
      and not is_before_bell(timeline, limit, at + 1)
  }

  for at in 0..timeline.speech.sentences.size {
    if timeline.clock(at + 1) >= limit { return at }
  }

  none
}

// Whether a sentence's first `count` phrases are over before the bell, by the true time.
spec fn are_said_in_time(timeline: Timeline, limit: Limit, sentence: Int, count: Int) -> Bool {
  said = timeline.speech.sentences[sentence].phrases[..count].sum(phrase => Int(phrase.beats))
  start = ticks_before(timeline.speech, timeline.cuts, timeline.pace, sentence)
  start + said * timeline.pace.tenths < limit * ticks_a_second
}

// How many of a sentence's phrases are finished before the bell.
pub fn phrases_heard(timeline: Timeline, limit: Limit, sentence: Int) -> Int {
  spec size = timeline.speech.sentences[sentence].phrases.size
  claim 0 <= result <= size
  claim result == 0 or are_said_in_time(timeline, limit, sentence, result)
  claim result == size or not are_said_in_time(timeline, limit, sentence, result + 1)

  phrases = timeline.speech.sentences[sentence].phrases
  var beats = 0
  for count, phrase in phrases {
    beats += phrase.beats
    if whole_seconds(timeline.elapsed[sentence] + beats * timeline.pace.tenths) >= limit {
      return count
    }
  }

  phrases.size
}

// The harm would be a stamp that the page contradicts, such as "heard" with words below the rule.
pub proof fn stamps_agree_with_the_rule(timeline: Timeline, limit: Limit, section: Section) {
  require section.from <= section.to <= timeline.speech.sentences.size

  spec rule = interrupted(timeline, limit) else timeline.speech.sentences.size
  claim if stamp(timeline, limit, section) == :heard { section.to <= rule }
  claim if stamp(timeline, limit, section) == :cut_short { section.from <= rule < section.to }
  claim if stamp(timeline, limit, section) == :never_reached { rule < section.from }
}
