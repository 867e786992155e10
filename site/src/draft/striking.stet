// Strikes or restores a whole section, with all that's under its subheadings.
import ../timing/cuts { Cuts }
import ./draft { Draft }
import ./speech { Speech }

pub table Offer | label: Str {
  strike        | "Strike section"
  restore       | "Restore section"
}

// What the button on a section's heading offers. It's none if there's nothing to strike or restore.
pub fn offer(speech: Speech, cuts: Cuts, section: Int) -> Offer? {
  require 0 <= section < speech.sections.size

  whole = speech.whole(section)
  if whole.is_empty() { return none }
  if cuts.covers(whole.from, whole.to) { Offer.restore } else { Offer.strike }
}

// The draft once that button has been clicked.
pub fn toggled(draft: Draft, speech: Speech, section: Int) -> Draft {
  require 0 <= section < speech.sections.size

  whole = speech.whole(section)
  Draft { ..draft, cuts: draft.cuts.toggled_together(whole.from, whole.to) }
}
