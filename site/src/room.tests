import ./draft/draft { Draft }
import ./draft/helpers { Scraps, jumble }
import ./draft/holding
import ./draft/layout
import ./promises/finding
import ./timing/bell { Limit }
import ./timing/cuts { Cuts }
import ./timing/pace { Pace }

fn judged(draft: Draft, pace: Pace, limit: Limit) -> Adjudication {
  speech = layout.read(draft.text)
  adjudication.judge(draft, speech, finding.promises(speech), pace, limit)
}

// At a beat a second, the holds are at positions 2, 4 and 7, and the speech takes 49 seconds.
const three_holds = "First, cost. Second, health.\nCost\n[Live 10s]\nFares rose.\n## Proof\n[POI 10s]\n# Health\nLungs heal.\n# Conclusion\nVote for us.\n[POI 5s]"

test "a point counts only if it's in the tally, has something to say, and ends after the hold" {
  (struck, expected) = each<(List<Int>, List<Int?>)>(
    ([], [30, 30, none]),
    ([1], [40, 40, none]),
    ([5], [34, 34, none]),
    ([0, 1], [none, none, none]),
    ([2, 3, 5], [none, none, none]),
    ([4], [40, none, none]),
  )
  draft = Draft { text: three_holds, cuts: Cuts { positions: struck } }
  form = judged(draft, Pace { tenths: 1500 }, 60)
  expect [2, 4, 7].map(position => room_for(form, position)) == expected
}

// This goes through the draft's text, as the coach does.
test "the bell catches no point if a hold is set to its room, and does at one second more" (
  drawn: Scraps,
  pace: Pace,
  spare: u8,
) {
  draft = Draft {
    text: "First, cost. Second, health.\n# Cost\n[POI]\n{jumble(drawn)}\n# Health\nYes.",
  }

  limit = Int(spare) + 1
  form = judged(draft, pace, limit)
  for position in 0..form.timeline.speech.sentences.size {
    room = room_for(form, position) else continue
    heard = [max(1, room), room + 1].map(seconds => {
      judged(holding.retimed(draft, position, seconds), pace, limit).points
        .all(point => point.stamp is not :cut_short | :never_reached)
    })

    expect heard == [room > 0, false]
  }
}
