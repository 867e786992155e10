// A student's pace, which is measured by having them read the sample passage.
import json { Json }
import ../draft/layout
import ../draft/speech { Sentence }

pub const sample_passage = [
  "Good evening, and thank you for coming. A debate is rarely won by the speaker who has the most",
  "to say. It is won by the one whose arguments are understood and remembered. I will explain our",
  "position, present the evidence, and show why this policy matters to ordinary people. My",
  "opponents will certainly disagree, as they should. Listen carefully to both sides, and consider",
  "the consequences of each proposal. Then ask yourself one simple question: in whose world would",
  "you honestly rather live?",
].join(" ")

pub const sample_words = sample_passage.words().count()

// The sample is counted in the same way as a speech, so a steady bias in the count cancels out.
pub const sample_beats = layout.read(sample_passage).sentences.sum(sentence => sentence.beats())

// Nobody reads the passage in under ten seconds or over three minutes, so such a time is a slip.
pub type Tenths = Int where 100 <= it <= 1800

// How long the sample took, in tenths of a second.
pub data Pace { tenths: Tenths }
pub Pace is Json

// True times are counted in ticks, since a beat and a second are each a whole number of them at any
// pace. A beat takes as many ticks as the sample took tenths.
pub const ticks_a_second = 10 * sample_beats

pub fn Pace.ticks(self, sentence: Sentence) -> Int {
  claim result >= 0

  // A hold takes exactly its time, at any pace.
  claim if sentence.hold is some(hold) { result == hold.seconds * ticks_a_second }
  claim if sentence.hold is none { result == sentence.beats() * @tenths }

  if sentence.hold is some(hold) { return Int(hold.seconds) * ticks_a_second }
  sentence.beats() * @tenths
}

// What a stopwatch shows after this many ticks. Like a stopwatch it rounds down, so it shows less
// than the time limit exactly when the true time is less.
pub fn whole_seconds(ticks: Int) -> Int {
  require ticks >= 0
  claim result * ticks_a_second <= ticks < (result + 1) * ticks_a_second

  ticks / ticks_a_second
}

pub fn Pace.exact_seconds(self, beats: Int) -> F64 { F64(beats * @tenths) / F64(ticks_a_second) }

pub fn Pace.words_a_minute(self) -> Int { (sample_words * 600 + @tenths / 2) / @tenths }
