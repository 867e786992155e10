// The buttons above the form.
import icons { Icon }
import widgets/toasts
import ../desk
import ../draft/fair_copy
import ./draft_dialog { DraftDialog }

action copy_speech() {
  skip if running

  text = fair_copy.write(desk.form.timeline.speech, desk.form.timeline.cuts)
  if await Clipboard.write(text) {
    toasts.show("Copied the speech, without any struck sentences.")
  } else {
    toasts.show("This browser wouldn’t copy the speech.", kind: :error)
  }
}

pub view Toolbar() {
  var is_pasting = false
  var is_editing = false

  <div class="toolbar row">
    <button class="on-baize brass" on.click={@is_pasting = true}>
      <Icon name={icons.clipboard_paste}/>"Paste a speech"
    </button>
    <button class="on-baize" on.click={@is_editing = true}>
      <Icon name={icons.pencil}/>"Edit"
    </button>
    <button class="on-baize" on.click={copy_speech()}>
      <Icon name={icons.scissors}/>"Copy as cut"
    </button>
    <button class="on-baize" on.click={Window.print()}><Icon name={icons.printer}/>"Print"</button>
  </div>
  if @is_editing {
    <DraftDialog
      title="Edit this draft"
      initial={desk.current.text}
      on.save={desk.revise(value)}
      on.close={@is_editing = false}
    />
  }
  if @is_pasting {
    <DraftDialog
      title="A new speech"
      initial=""
      on.save={desk.start_speech(value)}
      on.close={@is_pasting = false}
    />
  }
}
