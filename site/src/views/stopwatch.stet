// The sample passage, with a stopwatch for timing the student as they read it.
import widgets/dialog
import ../clock_text
import ../timing/pace { Pace, Tenths, sample_passage }

type Watch = ready | running(since: MonotonicTime) | stopped

pub view StopwatchDialog(on.measure: Pace, on.close) {
  var watch = Watch.ready
  var tenths = 0
  live measured = Tenths.of(@tenths).map(it => Pace { tenths: it })

  fn read_clock() {
    if @watch is :running(since) { @tenths = ((Clock.monotonic() - since).ms() + 50) / 100 }
  }

  fn press() {
    read_clock()
    if @watch is :running(_) {
      @watch = :stopped
    } else {
      (@watch, @tenths) = (:running(Clock.monotonic()), 0)
    }
  }

  task tick {
    run while @watch is :running(_)

    loop {
      await sleep(100ms)
      read_clock()
    }
  }

  <dialog.AlertDialog class="slip" aria-label="The sample passage" on.close={on.close()}>
    <h2>"The sample passage"</h2>
    <p>"Have the student read this aloud, on their feet, just as they would to a judge."</p>
    <blockquote>{sample_passage}</blockquote>
    <div class="row">
      <span class="dial" role="timer">"{@tenths / 10}.{@tenths % 10}"</span>
      <button class.primary={@watch != :stopped} autofocus on.click={press()}>
        match @watch {
          :ready => "Start"
          :running(_) => "Stop"
          :stopped => "Start again"
        }
      </button>
      if @watch == :stopped and @measured is some(pace) {
        <button class="primary" on.click={on.measure(pace)}>
          "Use {clock_text.show_tenths(@tenths)} seconds"
        </button>
      }
      <button class="end" on.click={on.close()}>"Close"</button>
    </div>
    if @watch == :stopped and @measured is none {
      <p class="danger" role="alert">"A reading takes from 10 to 180 seconds. Try again."</p>
    }
  </dialog.AlertDialog>
}
