// The speech drawn to scale, as a column of sections that crosses the bell's rule.
import ../adjudication { Part }
import ../clock_text { show }
import ../desk
import ../draft/holds { Hold }
import ./stamp { PointNumber }

const least_percent_for_legend = 3.0
const least_percent_between_labels = 8.0

// The scale goes by the uncut speech, so that the rule stays still and the sections climb past it.
live full_scale = max(desk.uncut_total, desk.limit)

fn percent(seconds: Int, whole: Int) -> F64 { 100.0 * F64(seconds) / F64(whole) }

pub view Chart() {
  <div class="chart" role="group" aria-label="The speech to scale">
    for part in desk.parts {
      // A subheading is drawn over its main section, and only to show a point of its own.
      if part.length > 0 and (part.depth == 0 or not part.points.is_empty()) {
        <Block part={part}/>
      }
    }
    timeline = desk.form.timeline
    for position, sentence in timeline.speech.sentences key position {
      if sentence.hold is some(hold) and not timeline.cuts.has(position) {
        <HeldTime hold={hold} start={timeline.clock(position)}/>
      }
    }
    if desk.light_rules is some((first, second)) {
      <LightRule label="Protected time ends" time={first} gap={second - first}/>
      <LightRule label="Protected time begins" time={second} gap={desk.limit - second}/>
    }
    <div class="too-late" style.--from="{percent(desk.limit, @full_scale)}%">
      <a class="caption" href="#bell">"Bell {show(desk.limit)}"</a>
    </div>
  </div>
}

view Block(part: Part) {
  <a
    class="block ink-{part.stamp.name}"
    class.promised={not part.points.is_empty()}
    class.subheading={part.depth > 0}
    class.sliver={percent(part.length, @full_scale) < least_percent_for_legend}
    href="#section-{part.position}"
    aria-label="{part.title}, {show(part.start)} to {show(part.end)}, {part.stamp.label}"
    style.--from="{percent(part.start, @full_scale)}%"
    style.--size="{percent(part.length, @full_scale)}%"
  >
    <span class="legend">
      for number in part.points { <PointNumber number={number}/> }
      <span class="name">{part.title}</span>
      if not part.points.is_empty() { <span class="caption">{part.stamp.label}</span> }
    </span>
  </a>
}

// A hold is hatched over its section's block.
view HeldTime(hold: Hold, start: Int) {
  <div
    class="held"
    role="img"
    aria-label="{hold.kind.label}, {show(start)} to {show(start + hold.seconds)}"
    style.--from="{percent(start, @full_scale)}%"
    style.--size="{percent(hold.seconds, @full_scale)}%"
  ></div>
}

// `gap` is the time down to the next rule, whose label this one's mustn't run into.
view LightRule(label: Str, time: Int, gap: Int) {
  <div
    class="light-rule"
    role="img"
    aria-label="{label} {show(time)}"
    style.--from="{percent(time, @full_scale)}%"
  >
    if percent(gap, @full_scale) >= least_percent_between_labels {
      <span class="caption">{show(time)}</span>
    }
  </div>
}
