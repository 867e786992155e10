// What's on the coach's desk, and all that follows from it.
import ./adjudication { Adjudication }
import ./draft/layout
import ./promises/finding
import ./promises/matching
import ./timing/cuts { Cuts }
import ./timing/pace { Pace }
import ./timing/timeline { Timeline }

const example: Str = embed "example.txt"

live speech = layout.read(example)
live promises = finding.promises(@speech)
live links = matching.links(@speech, @promises)

pub live form =
  Adjudication(Timeline(@speech, Cuts {}, Pace { tenths: 400 }), 90, @promises, @links)

pub live parts = @form.parts()
