// The top of the form, where the coach fills in the speaker, the limit and the reading time.
import icons { Icon }
import ../clock_text
import ../desk
import ./refusal { Refusal }
import ./squad_menu { SquadMenu }
import ./stopwatch { StopwatchDialog }

pub view Masthead() {
  <div>
    <div class="title">
      <h2>"Adjudication form"</h2>
      if desk.is_example {
        <p class="screen-only">"This is an example. Paste your own speech over it."</p>
      }
    </div>
    <div class="boxes">
      <div class="box">
        <label class="caption" for="speaker">"Speaker"</label>
        <input
          id="speaker"
          placeholder="Name"
          autocomplete="off"
          value={desk.speaker}
          on.input={desk.set_speaker(value)}
        />
        <div class="below screen-only"><SquadMenu/></div>
      </div>
      <TimeBox
        id="limit"
        label="Time limit"
        shown={clock_text.show(desk.limit)}
        accepts={text => clock_text.read_limit(text) is not none}
        advice="Write it as 3 or 3:30, up to an hour."
        on.enter={if clock_text.read_limit(value) is some(limit) { desk.set_limit(limit) }}
      >
        <small>"minutes and seconds"</small>
      </TimeBox>
      <TimeBox
        id="protected"
        label="Protected time"
        shown={clock_text.show(desk.protected)}
        accepts={text => clock_text.read_protected(text) is not none}
        advice="Write it as 1 or 0:30, up to 5:00."
        on.enter={if clock_text.read_protected(value) is some(time) { desk.set_protected(time) }}
      >
        <small>"at each end"</small>
      </TimeBox>
      <TimeBox
        id="reading"
        label="Sample passage read in"
        shown={clock_text.show_tenths(desk.pace.tenths)}
        accepts={text => clock_text.read_pace(text) is not none}
        advice="Write the seconds, from 10 to 180."
        on.enter={if clock_text.read_pace(value) is some(pace) { desk.set_pace(pace) }}
      >
        <small>"seconds, or {desk.pace.words_a_minute()} words a minute"</small>
        <StopwatchButton/>
      </TimeBox>
    </div>
  </div>
}

view StopwatchButton() {
  var is_open = false

  <button class="small beside screen-only" on.click={@is_open = true}>
    <Icon name={icons.timer}/>"Time a reading"
  </button>
  if @is_open {
    <StopwatchDialog
      on.measure={
        desk.set_pace(value)
        @is_open = false
      }
      on.close={@is_open = false}
    />
  }
}

// The form follows each keystroke that makes a time. If the finished text isn't one, the old time
// comes back, so that "2:75" doesn't leave behind the "2" that it began with.
view TimeBox(
  id: HtmlName,
  label: Str,
  shown: Str,
  accepts: fn(Str) -> Bool,
  advice: Str,
  on.enter: Text,
  children: view(),
) {
  var typed: Text? = none
  var before_typing = ""
  var was_refused = false

  fn follow(text: Text) {
    if @typed is none { @before_typing = shown }
    (@typed, @was_refused) = (text, false)
    on.enter(text)
  }

  fn finish() {
    text = @typed.take() else return
    @was_refused = not accepts(text)
    if @was_refused { on.enter(@before_typing) }
  }

  <div class="box">
    <label class="caption" for={id}>{label}</label>
    <input
      id={id}
      autocomplete="off"
      value={@typed else shown}
      on.input={follow(value)}
      on.keydown.enter={finish()}
      on.blur={finish()}
    />
    children()
    if @was_refused and shown == @before_typing {
      <Refusal kept={shown} advice={advice}/>
    }
  </div>
}
