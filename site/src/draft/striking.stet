// Strikes or restores a whole section, with all that's under its subheadings.
import ../timing/cuts { Cuts }
import ../timing/pace { Pace }
import ../timing/timeline { Timeline, cutting_never_delays, ticks_before }
import ./draft { Draft }
import ./speech { Speech, is_within }

pub table Offer | label: Str {
  strike        | "Strike section"
  restore       | "Restore section"
}

// Whether a sentence or a hold is in a section's own text, or in that of a subheading under it.
spec fn lies_in(speech: Speech, sentence: Int, section: Int) -> Bool {
  any inner, own in speech.sections {
    is_within(speech, inner, section) and own.from <= sentence < own.to
  }
}

// What the button on a section's heading offers. It's none if there's nothing to strike or restore.
pub fn offer(speech: Speech, cuts: Cuts, section: Int) -> Offer? {
  require 0 <= section < speech.sections.size
  claim (result is not none) == any at in 0..speech.sentences.size { lies_in(speech, at, section) }
  claim (result == :strike)
    == any at in 0..speech.sentences.size { lies_in(speech, at, section) and not cuts.has(at) }

  whole = speech.whole(section)
  if whole.is_empty() { return none }
  prove lies_in(speech, whole.from, section)
  if cuts.covers(whole.from, whole.to) { Offer.restore } else { Offer.strike }
}

// Whether a cut in a section comes from the latest click that struck anything there. If no click
// did, they all count.
spec fn is_latest(cuts: Cuts, speech: Speech, section: Int, sentence: Int) -> Bool {
  every i, click in cuts.clicks {
    if any at in click { lies_in(speech, at, section) } {
      any later in i..cuts.clicks.size { cuts.clicks[later].has(sentence) }
    }
  }
}

// The draft once that button has been clicked.
pub fn toggled(draft: Draft, speech: Speech, section: Int) -> Draft {
  require 0 <= section < speech.sections.size
  claim every at: Int {
    if lies_in(speech, at, section) {
      result.cuts.has(at)
        == (offer(speech, draft.cuts, section) == :strike
          or not is_latest(draft.cuts, speech, section, at))
    }
  }

  // The harm would be a change to another argument, to the student's text or to a link.
  claim every at: Int {
    lies_in(speech, at, section) or result.cuts.has(at) == draft.cuts.has(at)
  }

  claim identical(result, Draft { ..draft, cuts: result.cuts })

  whole = speech.whole(section)
  cuts = if draft.cuts.covers(whole.from, whole.to) {
    draft.cuts.restored_together(whole.from, whole.to)
  } else {
    draft.cuts.struck_together(whole.from, whole.to)
  }

  Draft { ..draft, cuts }
}

// However the same sentences and holds came to be struck, every time on the form is the same.
pub proof fn it_is_timed_as_one_by_one(
  draft: Draft,
  speech: Speech,
  pace: Pace,
  section: Int,
  by_hand: Cuts,
) {
  require 0 <= section < speech.sections.size and offer(speech, draft.cuts, section) == :strike
  require every at in 0..speech.sentences.size {
    by_hand.has(at) == (draft.cuts.has(at) or lies_in(speech, at, section))
  }

  spec at_once = toggled(draft, speech, section).cuts
  claim Timeline(speech, at_once, pace).elapsed == Timeline(speech, by_hand, pace).elapsed

  prove every at in 0..=speech.sentences.size {
    ticks_before(speech, at_once, pace, at) == ticks_before(speech, by_hand, pace, at)
  } by {
    cutting_never_delays(speech, at_once, by_hand, pace, at)
    cutting_never_delays(speech, by_hand, at_once, pace, at)
  }
}

// The harm would be losing a cut, or gaining one, just by trying the speech without a section.
pub proof fn restoring_undoes_a_strike(draft: Draft, speech: Speech, pace: Pace, section: Int) {
  require 0 <= section < speech.sections.size and offer(speech, draft.cuts, section) == :strike

  spec struck = toggled(draft, speech, section)
  spec restored = toggled(struck, speech, section)
  claim offer(speech, struck.cuts, section) == :restore
  claim every at: Int { restored.cuts.has(at) == draft.cuts.has(at) }
  claim identical(restored, Draft { ..draft, cuts: restored.cuts })
  claim Timeline(speech, restored.cuts, pace).elapsed == Timeline(speech, draft.cuts, pace).elapsed

  prove every at in 0..=speech.sentences.size {
    ticks_before(speech, restored.cuts, pace, at) == ticks_before(speech, draft.cuts, pace, at)
  } by {
    cutting_never_delays(speech, restored.cuts, draft.cuts, pace, at)
    cutting_never_delays(speech, draft.cuts, restored.cuts, pace, at)
  }
}
