// What Part B shows beside a hold.
import ../clock_text { show }
import ../desk
import ../draft/holds { Hold, Kind }

pub view HoldNotes(hold: Hold, position: Int) {
  timeline = desk.form.timeline
  if position >= timeline.speech.sentences.size { return }

  <div class="notes">
    <span class="caption">
      {hold.kind.label}
      if not timeline.cuts.has(position) { " until {show(timeline.clock(position + 1))}" }
    </span>
  </div>
}

pub view UnreadHold(kind: Kind) {
  example = if kind == :poi { "[POI 0:30]" } else { "[Live rebuttal 1:30]" }

  <p class="unread">
    "This line takes no time. To make it a hold, end it with one time of a second to an hour, and "
    "no other figures, as in {example}."
  </p>
}
