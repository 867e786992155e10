// The buttons above the form.
import icons { Icon }
import ../desk
import ./draft_dialog { DraftDialog }

pub view Toolbar() {
  var is_pasting = false
  var is_editing = false

  <div class="toolbar row">
    <button class="on-baize brass" on.click={@is_pasting = true}>
      <Icon name={icons.clipboard_paste}/>"Paste a speech"
    </button>
    <button class="on-baize" on.click={@is_editing = true}>
      <Icon name={icons.pencil}/>"Edit"
    </button>
  </div>
  if @is_editing {
    <DraftDialog
      title="Edit this draft"
      initial={desk.current.text}
      on.save={desk.revise(value)}
      on.close={@is_editing = false}
    />
  }
  if @is_pasting {
    <DraftDialog
      title="A new speech"
      initial=""
      on.save={desk.start_speech(value)}
      on.close={@is_pasting = false}
    />
  }
}
