// How long a hold could be, before it costs the speaker a point.
import ./adjudication { Adjudication, Point, is_awaited }
import ./timing/bell { says_something }

// A point in the tally, with something to say, whose section contains or follows this position.
spec fn is_later(form: Adjudication, point: Point, position: Int) -> Bool {
  linked = point.link?.section else return false
  if linked < 0 or linked >= form.timeline.speech.sections.size { return false }
  section = form.timeline.speech.whole(linked)
  is_awaited(form.timeline, point)
    and says_something(form.timeline, section)
    and position < section.to
}

// The most whole seconds that a standing hold could take, and have every later point heard. It's 0
// if one second is too long, and none if there's no later point.
pub fn room_for(form: Adjudication, position: Int) -> Int? {
  require 0 <= position < form.timeline.speech.sentences.size
  claim (result is not none)
    == (form.timeline.speech.sentences[position].is_hold()
      and not form.timeline.cuts.has(position)
      and any point in form.points { is_later(form, point, position) })

  hold = try form.timeline.speech.sentences[position].hold
  if form.timeline.cuts.has(position) { return none }
  end = try last_end(form, position)

  // A section that ends on the bell isn't heard, so the last second is no use.
  max(0, form.limit - 1 - (form.timeline.clock(end) - hold.seconds))
}

// Where the last of the later points ends.
fn last_end(form: Adjudication, position: Int) -> Int? {
  var last: Int? = none
  for point in form.points {
    if form.is_withdrawn(point) or point.stamp == :nothing_left { continue }
    end = form.timeline.speech.whole(point.link?.section else continue).to
    if end > (last else position) { last = end }
  }

  last
}
