// Protected time is the start and the end of a speech, when no point of information may be offered.
import ./bell { Limit }
import ./pace { ticks_a_second }
import ./timeline { Timeline, ticks_before }

// The seconds that are protected at each end.
pub type Protected = Int where 0 <= it <= 300

// When the two light rules fall. There are none if nothing is protected, or everything is.
pub fn light_rules(limit: Limit, protected: Protected) -> (Limit, Limit)? {
  claim (result is none) == (protected == 0 or 2 * protected >= limit)
  claim if result is some((first, second)) {
    first == protected and second == limit - protected and first < second < limit
  }

  if protected == 0 or 2 * protected >= limit { return none }
  (protected, limit - protected)
}

// Whether there's a standing POI at this position that begins in protected time.
pub fn is_flagged(timeline: Timeline, limit: Limit, protected: Protected, position: Int) -> Bool {
  require 0 <= position < timeline.speech.sentences.size
  spec is_standing_poi =
    timeline.speech.sentences[position].hold?.kind == :poi and not timeline.cuts.has(position)
  spec start = ticks_before(timeline.speech, timeline.cuts, timeline.pace, position)
  claim result
    == (is_standing_poi and match light_rules(limit, protected) {
      some((first, second)) => start < first * ticks_a_second or start >= second * ticks_a_second
      none => protected > 0
    })

  if protected == 0 or timeline.cuts.has(position) { return false }
  timeline.speech.sentences[position].is_poi()
    and not (protected <= timeline.clock(position) < limit - protected)
}
