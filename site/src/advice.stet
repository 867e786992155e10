// What the form tells the coach to cut, so as to save a point that the bell catches.
import ./adjudication { Adjudication, Point }
import ./promises/matching { Link }
import ./timing/bell { says_something }
import ./timing/cuts { Cuts }
import ./timing/pace { sample_beats, ticks_a_second, whole_seconds }
import ./timing/timeline { Timeline, ticks_before, whole_tenths }

// The seconds that have to go from above the end of a point's section.
pub fn cut_needed(form: Adjudication, point: Point) -> Int? {
  require form.points.has(point)
  claim (result is not none) == (point.stamp is :cut_short | :never_reached)
  claim if result is some(seconds) { seconds >= 1 }

  if point.stamp is not :cut_short | :never_reached { return none }
  section = form.timeline.speech.whole(try point.link?.section)

  // A section that ends on the bell isn't heard, so it needs one second more than the difference.
  form.timeline.clock(section.to) - form.limit + 1
}

// Whether the deepest cut would get the point heard. That leaves just one sentence that promises
// it, and one sentence or live hold of its section.
pub fn can_be_saved(form: Adjudication, point: Point) -> Bool {
  link = point.link else return false
  timeline = form.timeline
  promises = point.promise.sentences.filter(at => not timeline.cuts.has(at))
  section = timeline.speech.whole(link.section)
  for kept in section.from..section.to {
    if timeline.cuts.has(kept) or timeline.speech.sentences[kept].is_poi() { continue }
    for promise in promises {
      var ticks = timeline.pace.ticks(timeline.speech.sentences[kept])
      if promise != kept and promise < section.to {
        ticks += timeline.pace.ticks(timeline.speech.sentences[promise])
      }

      if whole_seconds(ticks) < form.limit { return true }
    }
  }

  false
}

spec fn differ_only_in_cuts(before: Adjudication, after: Adjudication) -> Bool {
  identical(after.timeline.speech, before.timeline.speech)
    and after.timeline.pace == before.timeline.pace
    and after.limit == before.limit
}

// What the coach gets by adding up the lengths beside the sentences that she's newly struck, as far
// as `end`.
spec fn tenths_struck(timeline: Timeline, more: Cuts, end: Int) -> Int {
  if end <= 0 { return 0 }
  last = end - 1
  is_new = more.has(last) and not timeline.cuts.has(last)
  tenths_struck(timeline, more, last)
    + if is_new { whole_tenths(timeline.speech, timeline.pace, last) } else { 0 }
}

spec fn restores_nothing(timeline: Timeline, more: Cuts) -> Bool {
  every i in 0..timeline.speech.sentences.size { more.has(i) or not timeline.cuts.has(i) }
}

proof fn printed_lengths_are_saved(timeline: Timeline, more: Cuts, end: Int) {
  require restores_nothing(timeline, more) and 0 <= end <= timeline.speech.sentences.size

  spec saved = ticks_before(timeline.speech, timeline.cuts, timeline.pace, end)
    - ticks_before(timeline.speech, more, timeline.pace, end)
  claim tenths_struck(timeline, more, end) * sample_beats <= saved

  if end > 0 { printed_lengths_are_saved(timeline, more, end - 1) }
}

// `late` is a point on the form that gave the advice, and `later` is that point after the cut.
pub proof fn the_cut_saves_the_point(
  before: Adjudication,
  after: Adjudication,
  late: Point,
  later: Point,
  link: Link,
  seconds: Int,
) {
  require before.points.has(late) and late.link == link and cut_needed(before, late) == seconds
  require after.points.has(later) and later.link == link and differ_only_in_cuts(before, after)

  spec speech = before.timeline.speech
  spec section = speech.whole(link.section)
  spec saved = ticks_before(speech, before.timeline.cuts, before.timeline.pace, section.to)
    - ticks_before(speech, after.timeline.cuts, before.timeline.pace, section.to)
  claim if saved >= seconds * ticks_a_second and says_something(after.timeline, section) {
    later.stamp == :heard
  }

  // It asks for no more than it has to.
  claim if saved <= (seconds - 1) * ticks_a_second { later.stamp != :heard }

  // The harm would be that she does just what the form says, by its own figures, and it's too
  // little.
  claim if restores_nothing(before.timeline, after.timeline.cuts)
      and tenths_struck(before.timeline, after.timeline.cuts, section.to) >= seconds * 10
      and says_something(after.timeline, section) {
    later.stamp == :heard
  }

  if restores_nothing(before.timeline, after.timeline.cuts) {
    printed_lengths_are_saved(before.timeline, after.timeline.cuts, section.to)
  }
}
