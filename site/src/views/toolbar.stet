// The buttons above the form.
import icons { Icon }
import ../desk
import ./draft_dialog { DraftDialog }

pub view Toolbar() {
  var is_pasting = false

  <div class="toolbar row">
    <button class="on-baize brass" on.click={@is_pasting = true}>
      <Icon name={icons.clipboard_paste}/>"Paste a speech"
    </button>
  </div>
  if @is_pasting {
    <DraftDialog
      title="A new speech"
      initial=""
      on.save={desk.start_speech(value)}
      on.close={@is_pasting = false}
    />
  }
}
