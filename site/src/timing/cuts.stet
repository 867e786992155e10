// The sentences that are struck out, by their positions in the speech. A cut never touches the
// speech itself, so there's nothing for it to lose.
import json { Json }

// `clicks` has the cuts that are left from each click on Strike section, with the latest click
// last. Any other cut was made by hand.
pub data Cuts { positions: List<Int> = [], clicks: List<List<Int>> = [] }
pub Cuts is Json

pub fn Cuts.has(self, sentence: Int) -> Bool { @positions.has(sentence) }

// Strikes a sentence out, or restores it if it's struck already.
pub fn Cuts.toggled(self, sentence: Int) -> Cuts {
  claim result.has(sentence) != @has(sentence)
  claim every other: Int { other == sentence or result.has(other) == @has(other) }

  if not @has(sentence) { return Cuts { ..self, positions: @positions + [sentence] } }
  @moved(at => if at == sentence { none } else { at })
}

// Strikes out what stands in a run of sentences, as one click.
pub fn Cuts.struck_together(self, from: Int, to: Int) -> Cuts {
  claim every at: Int { result.has(at) == (@has(at) or from <= at < to) }
  claim result.clicks.size == @clicks.size + 1 and result.clicks[..@clicks.size] == @clicks
  claim every at: Int {
    result.clicks[@clicks.size].has(at) == (from <= at < to and not @has(at))
  }

  // The timekeeper counts the positions, so none may be listed again.
  claim every at: Int {
    result.positions.count(it => it == at) <= max(1, @positions.count(it => it == at))
  }

  var standing = List<Int>()
  for at in from..to {
    invariant every other: Int {
      standing.count(it => it == other)
        == if from <= other < at and not @has(other) { 1 } else { 0 }
    }

    if not @has(at) { standing.push(at) }
  }

  Cuts { positions: @positions + standing, clicks: @clicks + [standing] }
}

// Restores what the latest click struck in a run of sentences, or all of them if no click did.
pub fn Cuts.restored_together(self, from: Int, to: Int) -> Cuts {
  claim every at: Int {
    result.positions.count(it => it == at) <= @positions.count(it => it == at)
  }

  latest = @clicks.last_where(click => click.any(at => from <= at < to)) else @positions
  @moved(at => if from <= at < to and latest.has(at) { none } else { at })
}

// The same cuts, once a standing sentence has been put in at this position.
pub fn Cuts.with_gap_at(self, position: Int) -> Cuts {
  claim every at: Int {
    result.has(at) == if at < position { @has(at) } else { at > position and @has(at - 1) }
  }

  @moved(at => if at < position { at } else { at + 1 })
}

// Each cut goes to its new position and stays with its click, or is dropped if it has none.
pub fn Cuts.moved(self, new_position: fn(Int) -> Int?) -> Cuts {
  clicks = @clicks.map(click => click.filter_map(at => new_position(at)))
  Cuts {
    positions: @positions.filter_map(at => new_position(at)),
    clicks: clicks.filter(click => not click.is_empty()),
  }
}

pub fn Cuts.covers(self, from: Int, to: Int) -> Bool {
  claim result == every sentence in from..to { @has(sentence) }

  for sentence in from..to {
    if not @has(sentence) { return false }
  }

  true
}
