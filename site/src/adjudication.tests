import ./draft/layout
import ./timing/cuts { Cuts }
import ./timing/pace { Pace }

// At a beat a second, the second sentence takes nine seconds and the others five.
const draft =
  "First, cost. Next, I will cover law. Third, jobs.\n# Law\nIt is so.\n# Cost\nIt is so. So it is."

fn judged(struck: List<Int>, limit: Limit) -> Adjudication {
  speech = layout.read(draft)
  promises = finding.promises(speech)
  timed = Timeline(speech, Cuts { positions: struck }, Pace { tenths: 1500 })
  Adjudication(timed, limit, promises, matching.links(speech, promises))
}

test "a point takes the stamp of its own section" {
  form = judged([], 30)
  expect form.points.map(point => point.stamp) == [:cut_short, :heard, :no_section]
  expect form.parts().map(part => (part.start, part.end, part.length))
    == [(0, 19, 19), (19, 24, 5), (24, 34, 10)]
  expect form.parts().map(part => part.points) == [[], [2], [1]]
}

test "striking out a promise withdraws its point, and makes room for another" {
  form = judged([2], 30)
  expect form.points.map(point => point.stamp) == [:heard, :heard, :no_section]
  expect form.standing_points().map(point => point.number) == [1, 2]
}
