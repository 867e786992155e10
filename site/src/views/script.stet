// The speech itself, with the time down the margin and a heavy rule where the bell falls.
import icons { Icon }
import ../adjudication { Part }
import ../clock_text
import ../desk
import ../draft/holds
import ../draft/speech { Sentence }
import ../draft/striking
import ../spoken/phrases { Phrase }
import ../timing/bell { Limit }
import ./hold { AddHold, HoldNotes, UnreadHold }
import ./section_button { SectionButton }
import ./stamp { Indent, PointNumber, RubberStamp }

live timeline = desk.form.timeline
live interrupted = bell.interrupted(@timeline, desk.form.limit)

type Signal = protection_ends | protection_begins | bell

// A rule across the speech. It runs through the sentence at a position, or lies below the last.
data Rule { key signal: Signal, time: Limit, through: Int? }

live rules = rules_in_order()

fn rules_in_order() -> List<Rule> {
  var times = List<(Signal, Limit)>()
  if desk.light_rules is some((first, second)) {
    times = [(:protection_ends, first), (:protection_begins, second)]
  }

  times.push((:bell, desk.form.limit))
  times.map(((signal, time)) => Rule { signal, time, through: bell.interrupted(@timeline, time) })
}

pub view Script() {
  <div class="script">
    for part in desk.parts { <Passage part={part}/> }
    if @interrupted is none {
      <div class="line finish">
        <time>{clock_text.show(@timeline.total())}</time>
        <div>
          <i>"The speaker sits down."</i>
          for rule in @rules {
            if rule.through is none { <Across rule={rule}/> }
          }
        </div>
      </div>
    }
  </div>
}

view Passage(part: Part) {
  section = @timeline.speech.sections.get(part.position) else return

  <div class="line heading" id="section-{part.position}">
    <span></span>
    <div>
      <Indent depth={part.depth}/>
      for number in part.points { <PointNumber number={number}/> }
      if part.depth == 0 { <h3>{part.title}</h3> } else { <h4>{part.title}</h4> }
      if not part.points.is_empty() { <RubberStamp stamp={part.stamp}/> }
    </div>
    if striking.offer(@timeline.speech, @timeline.cuts, part.position) is some(offer) {
      <div class="screen-only"><SectionButton part={part} offer={offer}/></div>
    }
  </div>
  for position in section.from..=section.to {
    for at, direction in @timeline.speech.directions_at(part.position, position) key at {
      <div class="line">
        <span></span>
        <div>
          <i class="direction">{direction}</i>
          if holds.kind_named(direction) is some(kind) { <UnreadHold kind={kind}/> }
        </div>
      </div>
    }
    if position < section.to { <Line position={position}/> }
  }
  <div class="line adding screen-only"><span></span><div><AddHold part={part}/></div></div>
}

view Line(position: Int) {
  sentence = @timeline.speech.sentences.get(position) else return
  is_struck = @timeline.cuts.has(position)
  tenths = @timeline.tenths_of(position)

  <div
    class="line {sentence.setting.name}"
    class.struck={is_struck}
    class.unheard={@interrupted is some(last) and position > last}
  >
    <time>
      if is_struck { "cut" } else { {clock_text.show(@timeline.clock(position))} }
    </time>
    if sentence.hold is some(hold) {
      <div class="hold">
        <Words sentence={sentence} position={position}/>
        <HoldNotes hold={hold} position={position}/>
      </div>
      <small>{clock_text.show(hold.seconds)}</small>
    } else {
      <Words sentence={sentence} position={position}/>
      <small>"{tenths / 10}.{tenths % 10}s"</small>
    }
  </div>
}

view Words(sentence: Sentence, position: Int) {
  crossing = @rules.filter(rule => rule.through == position)
  breaks = [0].list() + crossing.map(rule => bell.phrases_heard(@timeline, rule.time, position))

  // The label keeps the button's name the same when the rule runs through it.
  <button
    class="sentence"
    aria-label={sentence.text()}
    aria-describedby={if @interrupted == position { "bell" } else { none }}
    aria-pressed={@timeline.cuts.has(position)}
    on.click={desk.toggle_sentence(position)}
  >
    for at, rule in crossing {
      <span class="words"><Phrases phrases={sentence.phrases[breaks[at]..breaks[at + 1]]}/></span>
      <Across rule={rule}/>
    }
    <span class="words" class.unheard={@interrupted == position}>
      <Phrases phrases={sentence.phrases[breaks[crossing.size]..]}/>
    </span>
  </button>
}

view Phrases(phrases: [Phrase]) {
  for at, phrase in phrases key at {
    if phrase.spoken is some(spoken) {
      <span class="figure" data-tip={spoken}>{phrase.text}</span>
    } else {
      {phrase.text}
    }
  }
}

view Across(rule: Rule) {
  time = clock_text.show(rule.time)

  if rule.signal == :bell {
    <span class="bell" id="bell">
      <span class="caption"><Icon name={icons.concierge_bell}/>"Bell {time}"</span>
    </span>
  } else {
    verb = if rule.signal == :protection_ends { "ends" } else { "begins" }
    <span class="light-rule"><span class="caption">"Protected time {verb} {time}"</span></span>
  }
}
