// A draft's marks are saved by position, and earlier editions counted the positions differently.
// An older draft gets the marks that each later edition showed on it, in turn. So no step may
// change, even for a better rule, or a draft would open differently from before.
import ../../timing/cuts { Cuts }
import ../draft { Draft }
import ../edition { Edition }
import ./reading { Reading }
import ./relinking { Rulings, by_heading, by_heading_or_text, by_sentences }
import ./restriking { by_any_word, by_last_word }

// The edition that a step leads to, and how it takes each kind of mark there.
data Step {
  to: Edition,
  cuts: fn(Cuts, Reading, Reading) -> Cuts,
  rulings: fn(Rulings, Reading, Reading) -> Rulings,
}

table step_from(edition: Edition) -> Step? {
  :first or :second => Step { to: :third, cuts: by_last_word, rulings: by_heading }
  :third            => Step { to: :fourth, cuts: by_last_word, rulings: by_heading_or_text }
  :fourth           => Step { to: :fifth, cuts: by_last_word, rulings: by_sentences }
  :fifth            => Step { to: :sixth, cuts: by_any_word, rulings: by_heading_or_text }
  :sixth            => none
}

pub fn up_to_date(saved: Draft) -> Draft {
  edition = saved.old_edition else return saved
  var draft = Draft { ..saved, old_edition: none }, before = Reading(saved.text, edition)
  while step_from(before.edition) is some(step) {
    after = Reading(draft.text, step.to)
    step.move(edit draft, before, after)
    before = after
  }

  draft
}

fn Step.move(self, edit draft: Draft, before: Reading, after: Reading) {
  draft.cuts = @cuts(draft.cuts, before, after)
  draft.rulings = @rulings(draft.rulings, before, after)
}
