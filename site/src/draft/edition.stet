// Each edition is one way in which the page has read a draft, and this says what each one changed.
// Today's is the sixth. The others are kept in old/, only to move a saved draft's marks.
import json { Json }

pub type Edition = first | second | third | fourth | fifth | sixth
pub Edition is Json

pub table Change     | since: Edition {
  // A line in brackets is a stage direction, unless its words end like a sentence.
  directions         | :second
  // A subheading isn't joined to the heading straight above it.
  subheadings        | :second

  // A source's mark, as in "rose [3].", hides no stop and ends no sentence.
  source_marks       | :third
  // A heading with no text can be a section, as "Point 1" is above "Point 2", or on the last line.
  unwritten_sections | :third

  // A label such as "Evidence:" is a subheading, and so is "Sub point A".
  labels             | :fourth
  // Any single dash is a bullet, as are ○, ◦, ▪ and ■, and a line such as "-5 degrees" is speech.
  all_bullets        | :fourth
  // A source such as "(Smith, 2020)" ends a line as a full stop does.
  named_sources      | :fourth
  // A line in square brackets is a direction however it ends.
  square_directions  | :fourth
  // Two headings aren't joined if they name different promises.
  promised_headings  | :fourth
  // A line such as "cost (cont'd.)" is a heading if it continues one.
  continuations      | :fourth

  // A direction such as "[POI]" is a hold.
  holds              | :fifth
}

// The sixth made these changes too. They have no rows, since old/ always reads without them.
// - "I will first …" is a promise, and never the whole case.
// - "Conclusions", "Closing statement" and the like are read as "Conclusion" is, and no conclusion
//   is left unwritten.
// - "Point taken:" is speech, and so are bold words under an argument's heading.
// - A direction can be wrapped in asterisks or underscores.
// - A figure that begins a line is spoken, unless it marks a list's item.
// - "Example" is a label, with or without its colon.

pub fn Edition.has(self, change: Change) -> Bool { Int(self) >= Int(change.since) }
