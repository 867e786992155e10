// The dialog in which a speech is pasted or edited.
import router
import widgets/dialog

pub view DraftDialog(title: Str, initial: Str, on.save: Text, on.close) {
  var text: Text = initial
  live has_work = @text != initial and not @text.is_blank()

  task guard_work {
    run while @has_work

    await router.ask_before_leaving("Discard what you typed?")
  }

  // Escape is easy to press by mistake, so it asks before it throws away what was typed.
  action leave() {
    skip if running

    if @has_work
        and not await dialog.confirm(
          "Discard what you typed?",
          accept: "Discard",
          decline: "Keep editing",
        ) {
      return
    }

    await on.close()
  }

  fn save() {
    on.save(@text)
    on.close()
  }

  <dialog.AlertDialog class="slip" aria-label={title} on.close={leave()}>
    <form on.submit={save()}>
      <h2>{title}</h2>
      <p>
        "Put each section’s heading on a line of its own. If one is missed, begin its line with # and a space."
      </p>
      <textarea
        aria-label="Speech"
        autofocus
        placeholder="Good evening. I have two points: cost and safety…"
        value={edit @text}
      ></textarea>
      <footer>
        <button type="button" on.click={leave()}>"Cancel"</button>
        <button class="primary" disabled={@text.is_blank()}>"Adjudicate"</button>
      </footer>
    </form>
  </dialog.AlertDialog>
}
