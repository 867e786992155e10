// The sentences that are struck out, by their positions in the speech. A cut never touches the
// speech itself, so there's nothing for it to lose.
import json { Json }

pub data Cuts { positions: List<Int> = [] }
pub Cuts is Json

pub fn Cuts.has(self, sentence: Int) -> Bool { @positions.has(sentence) }

// Strikes a sentence out, or restores it if it's struck already.
pub fn Cuts.toggled(self, sentence: Int) -> Cuts {
  claim result.has(sentence) != @has(sentence)
  claim every other: Int { other == sentence or result.has(other) == @has(other) }

  if not @has(sentence) { return Cuts { positions: @positions + [sentence] } }
  Cuts { positions: @positions.filter(position => position != sentence) }
}

// Strikes out what stands in a run of sentences, or restores them all if none does.
pub fn Cuts.toggled_together(self, from: Int, to: Int) -> Cuts {
  claim every at: Int {
    result.has(at) == if from <= at < to { not @covers(from, to) } else { @has(at) }
  }

  // The timekeeper counts the positions, so none may be listed again.
  claim every at: Int {
    result.positions.count(it => it == at) <= max(1, @positions.count(it => it == at))
  }

  if @covers(from, to) {
    return Cuts { positions: @positions.filter(at => at < from or at >= to) }
  }

  var positions = @positions
  for at in from..to {
    if not @has(at) { positions.push(at) }
  }

  Cuts { positions }
}

// The same cuts, once a standing sentence has been put in at this position.
pub fn Cuts.with_gap_at(self, position: Int) -> Cuts {
  claim every at: Int {
    result.has(at) == if at < position { @has(at) } else { at > position and @has(at - 1) }
  }

  Cuts { positions: @positions.map(at => if at < position { at } else { at + 1 }) }
}

pub fn Cuts.covers(self, from: Int, to: Int) -> Bool {
  claim result == every sentence in from..to { @has(sentence) }

  for sentence in from..to {
    if not @has(sentence) { return false }
  }

  true
}
