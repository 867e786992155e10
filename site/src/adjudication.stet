// The verdict on a speech: what becomes of each point that it promised.
import ./draft/draft { Draft }
import ./draft/speech { Speech, is_within }
import ./promises/finding { Promise }
import ./promises/matching { Link }
import ./timing/bell { Limit, Stamp, is_before_bell, says_something }
import ./timing/pace { Pace }
import ./timing/timeline { Timeline }

pub data Point { key number: Int, promise: Promise, link: Link?, stamp: Stamp }

pub type Adjudication {
  pub readonly timeline: Timeline,
  pub readonly limit: Limit,
  pub readonly points: List<Point>,
}
  claim every i, point in @points { point.number == i + 1 }
  claim every point in @points {
    if point.link is some(link) { 0 <= link.section < @timeline.speech.sections.size }
  }
  claim every point in @points {
    (point.stamp == :heard) == is_heard(@timeline, @limit, point.link)
  }
  claim every point in @points { (point.stamp == :no_section) == (point.link is none) }
  claim every point in @points {
    if point.link is some(link) { deserves(@timeline, @limit, link.section, point.stamp) }
  }

spec fn is_heard(timeline: Timeline, limit: Limit, link: Link?) -> Bool {
  position = link?.section else return false
  if position < 0 or position >= timeline.speech.sections.size { return false }
  section = timeline.speech.whole(position)
  says_something(timeline, section) and is_before_bell(timeline, limit, section.to)
}

// What each stamp tells the coach about a section and its subheadings.
spec fn deserves(timeline: Timeline, limit: Limit, position: Int, stamp: Stamp) -> Bool {
  if position < 0 or position >= timeline.speech.sections.size { return false }
  section = timeline.speech.whole(position)
  is_said = says_something(timeline, section)
  has_begun = is_before_bell(timeline, limit, section.from)
  has_ended = is_before_bell(timeline, limit, section.to)
  match stamp {
    :heard => is_said and has_begun and has_ended
    :cut_short => is_said and has_begun and not has_ended
    :never_reached => is_said and not has_begun and not has_ended
    :nothing_left => not is_said
    :no_section => false
  }
}

pub fn Adjudication.new(
  take timeline: Timeline,
  limit: Limit,
  promises: [Promise],
  links: [Link?],
) -> Adjudication {
  require links.size == promises.size
  proved require every chosen in links {
    if chosen is some(link) { 0 <= link.section < timeline.speech.sections.size }
  }

  claim result.limit == limit and identical(result.timeline, old timeline)

  // No promise goes missing from the form, or gets another's section.
  claim result.points.size == promises.size
  claim every i, point in result.points { point.promise == promises[i] and point.link == links[i] }

  var points = List<Point>()
  for at, promise in promises {
    stamp = match links[at] {
      some(link) => bell.stamp(timeline, limit, timeline.speech.whole(link.section))
      none => Stamp.no_section
    }

    points.push(Point { number: at + 1, promise, link: links[at], stamp })
  }

  Adjudication { timeline, limit, points }
}

// The verdict on a draft with the coach's marks on it. The speech and its promises are passed in,
// so that the text needn't be read again for each mark.
pub fn judge(
  draft: Draft,
  speech: Speech,
  promises: [Promise],
  pace: Pace,
  limit: Limit,
) -> Adjudication {
  claim result.limit == limit and identical(result.timeline, Timeline(speech, draft.cuts, pace))
  claim result.points.size == promises.size
  claim every i, point in result.points {
    point.promise == promises[i] and point.link == draft.links(speech, promises)[i]
  }

  Adjudication(Timeline(speech, draft.cuts, pace), limit, promises, draft.links(speech, promises))
}

// The harm would be a point that's stamped heard with some of its argument below the rule.
pub proof fn heard_points_lie_above_the_rule(
  form: Adjudication,
  point: Point,
  link: Link,
  inner: Int,
) {
  require form.points.has(point) and point.stamp == :heard and point.link == link
  require is_within(form.timeline.speech, inner, link.section)

  claim if bell.interrupted(form.timeline, form.limit) is some(rule) {
    form.timeline.speech.sections[inner].to <= rule
  }
}

// The other harm would be sending the coach to cut an argument that's all above the rule.
pub proof fn late_points_reach_below_the_rule(form: Adjudication, point: Point, link: Link) {
  require form.points.has(point) and point.link == link

  spec section = form.timeline.speech.whole(link.section)
  claim if bell.interrupted(form.timeline, form.limit) returns rule {
    match point.stamp {
      :cut_short => rule is some(at) and section.from <= at < section.to
      :never_reached => rule is some(at) and at < section.from
      else => true
    }
  }
}

pub spec fn is_awaited(timeline: Timeline, point: Point) -> Bool {
  any at in point.promise.sentences { not timeline.cuts.has(at) }
}

// A point whose every promise is struck out keeps its stamp, but the judge isn't waiting for it.
pub fn Adjudication.is_withdrawn(self, point: Point) -> Bool {
  claim result == not is_awaited(@timeline, point)

  point.promise.sentences.all(at => @timeline.cuts.has(at))
}

pub fn Adjudication.standing_points(self) -> List<Point> {
  @points.filter(point => not @is_withdrawn(point))
}

// How many points the judge is waiting for, and how many of those are heard in full.
pub data Tally { promised: Int, heard: Int }

pub fn Adjudication.tally(self) -> Tally {
  spec awaited = @points.filter(point => is_awaited(@timeline, point))
  claim result.promised == awaited.size
  claim result.heard == awaited.count(point => point.stamp == :heard)

  // The harm would be full marks for a speech that leaves the judge waiting.
  claim 0 <= result.heard <= result.promised
  claim (result.heard == result.promised) == every point in @points {
    not is_awaited(@timeline, point) or is_heard(@timeline, @limit, point.link)
  }

  standing = @standing_points()
  Tally { promised: standing.size, heard: standing.count(point => point.stamp == :heard) }
}

// A section as the form shows it, with the numbers of its points. Its stamp and its times, which
// are in seconds, take in its subheadings.
pub data Part {
  key position: Int,
  title: Text,
  depth: Int,
  start: Int,
  end: Int,
  length: Int,
  stamp: Stamp,
  points: List<Int>,
}

// The time that standing POIs take, from one position up to another.
spec fn poi_seconds(timeline: Timeline, from: Int, to: Int) -> Int {
  if to <= max(0, from) or to > timeline.speech.sentences.size { return 0 }
  last = timeline.speech.sentences[to - 1]
  poi_seconds(timeline, from, to - 1)
    + if last.is_poi() and not timeline.cuts.has(to - 1) {
      Int(last.hold?.seconds else 0)
    } else {
      0
    }
}

pub fn Adjudication.part(self, position: Int) -> Part {
  spec own = @timeline.speech.sections[position]
  claim result.position == position and result.title == own.title() and result.depth == own.depth

  // Its times are the ones in the margin.
  claim result.start == @timeline.clock(own.from)
  claim result.end == @timeline.clock(@timeline.speech.whole(position).to)
  claim result.length == result.end - result.start
  claim deserves(@timeline, @limit, position, result.stamp)

  // It has the numbers of its own points and no others, and the stamp that they have in Part A.
  claim every point in @points {
    result.points.has(point.number) == (point.link?.section == position)
  }

  claim every number in result.points { 1 <= number <= @points.size }
  claim every point in @points {
    if point.link?.section == position { result.stamp == point.stamp }
  }

  // The harm would be a stamp that's contradicted by the times printed beside it.
  claim 0 <= result.start <= result.end
  claim match result.stamp {
    :heard => result.end < @limit
    :cut_short => result.start < @limit <= result.end
    :never_reached => @limit <= result.start
    :nothing_left =>
      result.length == poi_seconds(@timeline, own.from, @timeline.speech.whole(position).to)
    :no_section => false
  }

  section = @timeline.speech.whole(position)
  Part {
    position,
    title: section.title(),
    depth: section.depth,
    start: @timeline.clock(section.from),
    end: @timeline.clock(section.to),
    length: @timeline.length(section),
    stamp: bell.stamp(@timeline, @limit, section),
    points: @points.filter(point => point.link?.section == position).map(point => point.number),
  }
}

pub fn Adjudication.parts(self) -> List<Part> {
  // Every section has its row, in order.
  claim result.size == @timeline.speech.sections.size
  claim every position, part in result { part == @part(position) }

  claim result.sum(part => if part.depth == 0 { part.length } else { 0 }) == @timeline.total()
  claim every part in result { part.length >= 0 }

  speech = @timeline.speech
  var parts = List<Part>()
  spec var main = 0
  for position in 0..speech.sections.size {
    // The sum so far reaches the end of the latest main section, where the next one starts.
    invariant is_within(speech, max(0, position - 1), main) and speech.sections[main].depth == 0
    invariant parts.sum(part => if part.depth == 0 { part.length } else { 0 })
      == if position == 0 { 0 } else { @timeline.clock(speech.whole(main).to) }

    parts.push(@part(position))
    spec main = if speech.sections[position].depth == 0 { position } else { main }
  }

  parts
}
