import ../draft/layout
import ./cuts { Cuts }
import ./pace { Pace }

// At a beat a second, the sentences end at 3, 8, 11 and 17 seconds.
fn timed(struck: List<Int>) -> Timeline {
  speech = layout.read("Hi.\n# One\nIt is so. Yes.\n# Two\nIt is not so.")
  Timeline(speech, Cuts { positions: struck }, Pace { tenths: 1500 })
}

fn stamps(struck: List<Int>, limit: Limit) -> List<Stamp> {
  timeline = timed(struck)
  timeline.speech.sections.map(section => stamp(timeline, limit, section))
}

expect stamps([], 10) == [:heard, :cut_short, :never_reached]
expect stamps([], 12) == [:heard, :heard, :cut_short]
expect stamps([], 18) == [:heard, :heard, :heard]
expect stamps([1], 13) == [:heard, :heard, :heard]

test "ending on the bell isn't ending before it, and starting on it is too late" {
  expect stamps([], 11) == [:heard, :cut_short, :never_reached]
  expect interrupted(timed([]), 11) == 2
}

test "striking out a whole section doesn't get it heard" {
  expect stamps([3], 60) == [:heard, :heard, :nothing_left]
}

test "the bell falls between two words of a sentence that's still standing" {
  expect interrupted(timed([]), 5) == 1 and phrases_heard(timed([]), 5, 1) == 1
  expect interrupted(timed([1, 2]), 6) == 3 and phrases_heard(timed([1, 2]), 6, 3) == 2
  expect interrupted(timed([]), 18) is none
}
