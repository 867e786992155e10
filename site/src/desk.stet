// What's on the coach's desk, which is saved in her browser, and all that follows from it.
import json { Json }
import storage
import extra/undo
import ./adjudication
import ./draft/draft { Draft, Ruling }
import ./draft/holding
import ./draft/holds
import ./draft/layout
import ./draft/old/marks
import ./draft/striking
import ./promises/finding
import ./timing/bell { Limit }
import ./timing/cuts { Cuts }
import ./timing/pace { Pace }
import ./timing/protection { Protected }
import ./timing/timeline { Timeline }

const example: Str = embed "example.txt"

data Round { speaker: Text, limit: Limit, pace: Pace, protected: Protected = 0 }
Round is Json

live saved_round =
  storage.slot("round", Round { speaker: "", limit: 90, pace: Pace { tenths: 400 } })

// Undo would erase what another tab has done, so a change from there ends the history.
var history = undo.History<Draft>.new()

live saved_draft =
  storage.slot("draft", Draft { text: example }, on.outside_change: @history.clear())

pub live speaker = @saved_round.value.speaker
pub live limit = @saved_round.value.limit
pub live protected = @saved_round.value.protected
pub live pace = @saved_round.value.pace
pub live current = marks.up_to_date(@saved_draft.value)
pub live is_example = @current.text == example
pub live can_undo = @history.can_undo()
pub live can_redo = @history.can_redo()

// The text has a live value of its own, so that a cut doesn't have the speech read again.
live text = @current.text
live speech = layout.read(@text)
live promises = finding.promises(@speech)

pub live form = adjudication.judge(@current, @speech, @promises, @pace, @limit)

pub live parts = @form.parts()
pub live light_rules = protection.light_rules(@limit, @protected)
pub live uncut_total = Timeline(@speech, Cuts {}, @pace).total()

pub fn set_speaker(name: Str) { @saved_round.change(round => round.speaker = name) }

pub fn set_limit(seconds: Limit) { @saved_round.change(round => round.limit = seconds) }

pub fn set_protected(seconds: Protected) { @saved_round.change(round => round.protected = seconds) }

pub fn set_pace(measured: Pace) { @saved_round.change(round => round.pace = measured) }

pub fn start_speech(pasted: Str) { replace_draft(Draft { text: pasted }) }

pub fn revise(edited: Str) { replace_draft(@current.revised(edited)) }

pub fn add_hold(section: Int, kind: holds.Kind) {
  replace_draft(holding.added(@current, section, kind))
}

pub fn retime_hold(position: Int, seconds: holds.Length) {
  replace_draft(holding.retimed(@current, position, seconds))
}

pub fn toggle_sentence(position: Int) { set_cuts(@current.cuts.toggled(position)) }

pub fn toggle_section(section: Int) { replace_draft(striking.toggled(@current, @speech, section)) }

pub fn restore_all() { set_cuts(Cuts {}) }

pub fn rule(wording: Str, ruling: Ruling) {
  var next = copy @current
  next.rulings[wording] = ruling
  replace_draft(next)
}

fn set_cuts(cuts: Cuts) { replace_draft(Draft { ..@current, cuts }) }

fn replace_draft(next: Draft) {
  if next == @current { return }
  @history.record(@current)
  @saved_draft.set(next)
}

pub fn undo_last() {
  var earlier = copy @current
  if @history.undo(edit earlier) { @saved_draft.set(earlier) }
}

pub fn redo_last() {
  var later = copy @current
  if @history.redo(edit later) { @saved_draft.set(later) }
}
