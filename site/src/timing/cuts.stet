// The sentences that are struck out, by their positions in the speech. A cut never touches the
// speech itself, so there's nothing for it to lose.
import json { Json }

pub data Cuts { positions: List<Int> = [] }
pub Cuts is Json

pub fn Cuts.has(self, sentence: Int) -> Bool { @positions.has(sentence) }

// Strikes a sentence out, or restores it if it's struck already.
pub fn Cuts.toggled(self, sentence: Int) -> Cuts {
  claim result.has(sentence) != @has(sentence)
  claim every other: Int { other == sentence or result.has(other) == @has(other) }

  if not @has(sentence) { return Cuts { positions: @positions + [sentence] } }
  Cuts { positions: @positions.filter(position => position != sentence) }
}

pub fn Cuts.covers(self, from: Int, to: Int) -> Bool {
  claim result == every sentence in from..to { @has(sentence) }

  for sentence in from..to {
    if not @has(sentence) { return false }
  }

  true
}
