// What's on the coach's desk, which is saved in her browser, and all that follows from it.
import json { Json }
import storage
import ./adjudication { Adjudication }
import ./draft/layout
import ./promises/finding
import ./promises/matching
import ./timing/bell { Limit }
import ./timing/cuts { Cuts }
import ./timing/pace { Pace }
import ./timing/timeline { Timeline }

const example: Str = embed "example.txt"

data Round { speaker: Text, limit: Limit, pace: Pace }
Round is Json

live saved_round =
  storage.slot("round", Round { speaker: "", limit: 90, pace: Pace { tenths: 400 } })

live saved_text = storage.slot("draft", "{example}")

pub live speaker = @saved_round.value.speaker
pub live limit = @saved_round.value.limit
pub live pace = @saved_round.value.pace
pub live text = @saved_text.value
pub live is_example = @text == example

live speech = layout.read(@text)
live promises = finding.promises(@speech)
live links = matching.links(@speech, @promises)

pub live form = Adjudication(Timeline(@speech, Cuts {}, @pace), @limit, @promises, @links)
pub live parts = @form.parts()

pub fn set_speaker(name: Str) { @saved_round.change(round => round.speaker = name) }

pub fn set_limit(seconds: Limit) { @saved_round.change(round => round.limit = seconds) }

pub fn set_pace(measured: Pace) { @saved_round.change(round => round.pace = measured) }

pub fn start_speech(pasted: Str) { @saved_text.set(pasted) }
