// A speech against the clock: when each sentence and section starts and ends.
import ../draft/speech { Section, Speech }
import ./cuts { Cuts }
import ./pace { Pace, sample_beats, ticks_a_second, whole_seconds }

// The true time before the sentence at `position`.
pub spec fn ticks_before(speech: Speech, cuts: Cuts, pace: Pace, position: Int) -> Int {
  claim result >= 0

  if position <= 0 or position > speech.sentences.size { return 0 }
  last = position - 1
  ticks_before(speech, cuts, pace, last)
    + if cuts.has(last) { 0 } else { pace.ticks(speech.sentences[last]) }
}

// `elapsed` has the ticks before each sentence, and then the ticks in all.
pub type Timeline {
  pub readonly speech: Speech,
  pub readonly cuts: Cuts,
  pub readonly pace: Pace,
  pub readonly elapsed: List<Int>,
}
  claim @elapsed.size == @speech.sentences.size + 1
  claim every i in 0..@elapsed.size { @elapsed[i] == ticks_before(@speech, @cuts, @pace, i) }
  claim every j in 0..@elapsed.size {
    every i in 0..=j { 0 <= @elapsed[i] <= @elapsed[j] }
  }

pub fn Timeline.new(speech: Speech, cuts: Cuts, pace: Pace) -> Timeline {
  claim identical(result.speech, speech) and identical(result.cuts, cuts) and result.pace == pace

  var elapsed: List<Int> = [0]
  for at, sentence in speech.sentences {
    elapsed.push(elapsed[at] + if cuts.has(at) { 0 } else { pace.ticks(sentence) })
  }

  Timeline { speech, cuts, pace, elapsed }
}

// The seconds on the stopwatch as a sentence begins, which is also when the one before it ends.
pub fn Timeline.clock(self, position: Int) -> Int { whole_seconds(@elapsed[position]) }

pub fn Timeline.total(self) -> Int { @clock(@speech.sentences.size) }

// Rounding each section's own length would lose seconds, so this compares two stopwatch readings.
pub fn Timeline.length(self, section: Section) -> Int { @clock(section.to) - @clock(section.from) }

// A sentence's true length in tenths of a second, rounded down.
pub spec fn whole_tenths(speech: Speech, pace: Pace, sentence: Int) -> Int {
  if sentence < 0 or sentence >= speech.sentences.size { return 0 }
  pace.ticks(speech.sentences[sentence]) / sample_beats
}

// The length that's printed beside a sentence. Striking the sentence saves at least that much.
pub fn Timeline.tenths_of(self, sentence: Int) -> Int {
  claim result == whole_tenths(@speech, @pace, sentence)

  @pace.ticks(@speech.sentences[sentence]) / sample_beats
}

// The seconds that the cuts save, rounded down. The gap between two readings of the stopwatch could
// be nearly a second more than the truth.
pub fn Timeline.saving(self) -> Int {
  spec end = @speech.sentences.size
  spec saved = ticks_before(@speech, Cuts {}, @pace, end) - ticks_before(@speech, @cuts, @pace, end)
  claim result * ticks_a_second <= saved < (result + 1) * ticks_a_second

  var ticks = 0
  for at, sentence in @speech.sentences {
    invariant ticks
      == ticks_before(@speech, Cuts {}, @pace, at) - ticks_before(@speech, @cuts, @pace, at)

    if @cuts.has(at) { ticks += @pace.ticks(sentence) }
  }

  whole_seconds(ticks)
}

pub proof fn sections_add_up(timeline: Timeline) {
  claim timeline.speech.sections.sum(section => timeline.length(section)) == timeline.total()
  claim every section in timeline.speech.sections { timeline.length(section) >= 0 }

  first_sections_add_up(timeline, timeline.speech.sections.size)
}

proof fn first_sections_add_up(timeline: Timeline, count: Int) {
  require 1 <= count <= timeline.speech.sections.size
  claim timeline.speech.sections[..count].sum(section => timeline.length(section))
    == timeline.clock(timeline.speech.sections[count - 1].to)

  if count > 1 { first_sections_add_up(timeline, count - 1) }
}

// Striking a sentence and restoring it leaves the same sentences standing, at the same times.
pub proof fn restoring_undoes_a_cut(speech: Speech, cuts: Cuts, pace: Pace, sentence: Size) {
  spec restored = cuts.toggled(sentence).toggled(sentence)
  claim every i in 0..speech.sentences.size { restored.has(i) == cuts.has(i) }
  claim Timeline(speech, restored, pace).elapsed == Timeline(speech, cuts, pace).elapsed

  prove every i in 0..=speech.sentences.size {
    ticks_before(speech, restored, pace, i) == ticks_before(speech, cuts, pace, i)
  } by {
    // The restored speech is never later than the original, and never earlier.
    cutting_never_delays(speech, cuts, restored, pace, i)
    cutting_never_delays(speech, restored, cuts, pace, i)
  }
}

// Striking more out never makes anything later. So the order in which cuts were made can't matter.
pub proof fn cutting_never_delays(
  speech: Speech,
  fewer: Cuts,
  more: Cuts,
  pace: Pace,
  position: Int,
) {
  require every i in 0..speech.sentences.size { more.has(i) or not fewer.has(i) }
  claim ticks_before(speech, more, pace, position) <= ticks_before(speech, fewer, pace, position)

  if position > 0 {
    cutting_never_delays(speech, fewer, more, pace, position - 1)
  }
}
