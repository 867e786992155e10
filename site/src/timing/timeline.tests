import ../draft/layout
import ./pace { sample_passage, sample_words }

// The sentences have 3, 5, 3 and 6 beats.
const draft = "Hi.\n# One\nIt is so. Yes.\n# Two\nIt is not so."

// The sample has 150 beats, so each takes 0.3 seconds.
const steady = Pace { tenths: 450 }

expect (sample_words, sample_beats) == (84, 150)
expect steady.words_a_minute() == 112

test "the sample passage takes as long as the student took to read it" (pace: Pace) {
  expect Timeline(layout.read(sample_passage), Cuts {}, pace).total() == pace.tenths / 10
}

test "the sections add up, even where their own lengths, rounded, would not" {
  timeline = Timeline(layout.read(draft), Cuts {}, steady)

  // The true times are 0, 0.9, 2.4, 3.3 and 5.1 seconds.
  expect [0, 1, 2, 3, 4].map(at => timeline.clock(at)) == [0, 0, 2, 3, 5]
  expect timeline.speech.sections.map(section => timeline.length(section)) == [0, 3, 2]
  expect timeline.total() == 5
}

test "a struck sentence takes no time, and moves only what follows it" {
  expect Timeline(layout.read(draft), Cuts {}.toggled(1), steady).elapsed
    == [0, 3, 3, 6, 12].map(beats => beats * steady.tenths)
}
