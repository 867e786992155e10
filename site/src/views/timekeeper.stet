// The panel that stays in view while the coach scrolls through the speech and cuts it.
import icons { Icon }
import ../clock_text
import ../desk
import ../timing/timeline { Timeline }
import ./chart { Chart }

live total = desk.form.timeline.total()

pub view Timekeeper() {
  struck = desk.form.timeline.cuts.positions.size

  <aside class="screen-only" aria-label="Timekeeper">
    <p class="reading" class.over={@total >= desk.limit} role="status">
      <strong>{clock_text.show(@total)}</strong>
      <span>" {against_limit(@total, desk.limit)}"</span>
    </p>
    <Chart/>
    <div class="cutting">
      <p>
        if struck == 0 {
          "Nothing is struck out yet."
        } else {
          "{what_is_struck(desk.form.timeline)} struck, saving {clock_text.show(desk.form.timeline.saving())}."
        }
      </p>
      <button class="on-baize small" disabled={not desk.can_undo} on.click={desk.undo_last()}>
        <Icon name={icons.undo_2}/>"Undo"
      </button>
      <button
        class="on-baize small"
        aria-label="Redo"
        data-tip="Redo"
        disabled={not desk.can_redo}
        on.click={desk.redo_last()}
      >
        <Icon name={icons.redo_2}/>
      </button>
      <button class="on-baize small" disabled={struck == 0} on.click={desk.restore_all()}>
        "Restore all"
      </button>
    </div>
  </aside>
}

fn what_is_struck(timeline: Timeline) -> Text {
  positions = timeline.cuts.positions
  holds = positions.count(at => timeline.speech.sentences.get(at)?.is_hold() else false)
  var counts = List<Text>()
  if holds < positions.size {
    counts.push((positions.size - holds).with_noun("sentence", "sentences"))
  }

  if holds > 0 { counts.push(holds.with_noun("hold", "holds")) }
  counts.join(" and ")
}

fn against_limit(seconds: Int, limit: Int) -> Text {
  if seconds < limit { return "{clock_text.show(limit - seconds)} to spare" }
  if seconds == limit { "caught by the bell" } else { "{clock_text.show(seconds - limit)} over" }
}
