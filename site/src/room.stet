// How long a hold could be, before it costs the speaker a point.
import ./adjudication { Adjudication, Point, is_awaited }
import ./timing/bell { says_something }
import ./timing/pace { ticks_a_second }
import ./timing/timeline { Timeline, ticks_before }

// A point in the tally, with something to say, whose section contains or follows this position.
spec fn is_later(form: Adjudication, point: Point, position: Int) -> Bool {
  linked = point.link?.section else return false
  if linked < 0 or linked >= form.timeline.speech.sections.size { return false }
  section = form.timeline.speech.whole(linked)
  is_awaited(form.timeline, point)
    and says_something(form.timeline, section)
    and position < section.to
}

spec fn end_of(form: Adjudication, point: Point) -> Int {
  linked = point.link?.section else return 0
  if linked < 0 or linked >= form.timeline.speech.sections.size { return 0 }
  form.timeline.speech.whole(linked).to
}

// The most whole seconds that a standing hold could take, and have every later point heard. It's 0
// if one second is too long, and none if there's no later point.
pub fn room_for(form: Adjudication, position: Int) -> Int? {
  require 0 <= position < form.timeline.speech.sentences.size
  claim (result is not none)
    == (form.timeline.speech.sentences[position].is_hold()
      and not form.timeline.cuts.has(position)
      and any point in form.points { is_later(form, point, position) })

  hold = try form.timeline.speech.sentences[position].hold
  if form.timeline.cuts.has(position) { return none }
  end = try last_end(form, position)

  // A section that ends on the bell isn't heard, so the last second is no use.
  max(0, form.limit - 1 - (form.timeline.clock(end) - hold.seconds))
}

// Where the last of the later points ends.
fn last_end(form: Adjudication, position: Int) -> Int? {
  claim every point in form.points {
    if is_later(form, point, position) { result is some(end) and end_of(form, point) <= end }
  }

  claim if result is some(end) {
    any point in form.points {
      is_later(form, point, position) and end_of(form, point) == end
    }
  }

  var last: Int? = none
  for point in form.points {
    if form.is_withdrawn(point) or point.stamp == :nothing_left { continue }
    end = form.timeline.speech.whole(point.link?.section else continue).to
    if end > (last else position) { last = end }
  }

  last
}

// Whether two timelines differ only in the length of the hold at this position, by `gain` seconds.
spec fn is_retimed(before: Timeline, after: Timeline, position: Int, gain: Int) -> Bool {
  (was, now) = (before.speech.sentences, after.speech.sentences)
  if position < 0 or position >= was.size or now.size != was.size { return false }
  (some(from), some(to)) = (was[position].hold, now[position].hold) else return false
  to.kind == from.kind
    and to.seconds == from.seconds + gain
    and (every at in 0..was.size { at == position or identical(now[at], was[at]) })
    and identical(after.speech.sections, before.speech.sections)
    and identical(after.cuts, before.cuts)
    and after.pace == before.pace
}

proof fn what_follows_moves(before: Timeline, after: Timeline, position: Int, gain: Int, end: Int) {
  require is_retimed(before, after, position, gain) and not before.cuts.has(position)
  require 0 <= end <= before.speech.sentences.size
  claim ticks_before(after.speech, after.cuts, after.pace, end)
    == ticks_before(before.speech, before.cuts, before.pace, end)
      + if end > position { gain * ticks_a_second } else { 0 }

  if end > 0 { what_follows_moves(before, after, position, gain, end - 1) }
}

// A hold that's set to its room, or to less, leaves every later point heard, and one second more
// doesn't. So with no room, not even one second does.
pub proof fn the_room_is_exact(
  before: Adjudication,
  after: Adjudication,
  position: Int,
  gain: Int,
  room: Int,
) {
  require is_retimed(before.timeline, after.timeline, position, gain)
    and after.limit == before.limit
  require after.points.size == before.points.size
  require every i, point in before.points { after.points[i].link == point.link }
  require room_for(before, position) == room

  spec seconds = after.timeline.speech.sentences[position].hold?.seconds else 0
  claim (seconds <= room) == every i, point in before.points {
    not is_later(before, point, position) or after.points[i].stamp == :heard
  }

  prove every end in 0..=before.timeline.speech.sentences.size {
    after.timeline.elapsed[end]
      == before.timeline.elapsed[end] + if end > position { gain * ticks_a_second } else { 0 }
  } by {
    what_follows_moves(before.timeline, after.timeline, position, gain, end)
  }
}
