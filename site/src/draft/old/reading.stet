// Reads a draft as some edition did, to find what its saved marks were on.
import ../../promises/finding
import ../edition { Edition }
import ../layout { Piece }
import ../speech { Speech }

// `homes` has the position of the section that each piece is in.
pub data Reading { edition: Edition, pieces: List<Piece>, homes: List<Int>, speech: Speech }

pub fn Reading.new(draft: Str, edition: Edition) -> Reading {
  pieces = layout.pieces(draft, edition)
  Reading {
    edition,
    pieces,
    homes: layout.homes(pieces, edition),
    speech: layout.assembled(pieces, edition),
  }
}

pub fn Reading.wordings(self) -> List<Text> {
  finding.promises(@speech, rules: @edition).map(promise => promise.wording)
}
