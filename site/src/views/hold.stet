// What Part B shows beside a hold, and the controls that add and change one.
import icons { Icon }
import ../adjudication { Part }
import ../clock_text { show }
import ../desk
import ../draft/holds { Hold, Kind, Length }
import ../room { room_for }
import ../timing/protection
import ./refusal { Refusal }

pub view HoldNotes(hold: Hold, position: Int) {
  timeline = desk.form.timeline
  line = timeline.speech.sentences.get(position)?.text() else return

  <div class="notes">
    <span class="caption">
      {hold.kind.label}
      if not timeline.cuts.has(position) { " until {show(timeline.clock(position + 1))}" }
    </span>
    match room_for(desk.form, position) {
      some(0) => <strong class="room overrun">"No room"</strong>
      some(seconds) => <strong class="room" class.overrun={seconds < hold.seconds}>
        "Room for {show(seconds)}"
      </strong>
      none => {}
    }
    if protection.is_flagged(timeline, desk.form.limit, desk.protected, position) {
      <strong class="flag caption">"In protected time"</strong>
    }
    <LengthBox
      label="Length of {line}"
      seconds={hold.seconds}
      on.enter={desk.retime_hold(position, value)}
    />
  </div>
}

// Unlike the limit's box, this waits for the finished text, so that a change is one step to undo.
view LengthBox(label: Str, seconds: Length, on.enter: Length) {
  var typed: Text? = none
  var kept: Length? = none

  fn finish() {
    text = @typed.take() else return
    if holds.read_length(text) is some(length) { on.enter(length) } else { @kept = seconds }
  }

  <label class="caption screen-only">
    "Length"
    <input
      aria-label={label}
      autocomplete="off"
      value={@typed else show(seconds)}
      on.input={(@typed, @kept) = (value, none)}
      on.keydown.enter={finish()}
      on.blur={finish()}
    />
  </label>
  if @kept == seconds {
    <Refusal kept={show(seconds)} advice="Write it as 0:30 or 1:30, from a second to an hour."/>
  }
}

pub view AddHold(part: Part) {
  for kind in Kind.all {
    <button
      class="ghost small"
      aria-label="Add {kind.label} to {part.title}"
      on.click={desk.add_hold(part.position, kind)}
    >
      <Icon name={icons.plus}/>{kind.label}
    </button>
  }
}

pub view UnreadHold(kind: Kind) {
  <p class="unread">
    "This line takes no time. To make it a hold, end it with one time of a second to an hour, and "
    "no other figures, as in {kind.new_line}."
  </p>
}
