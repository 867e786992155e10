// The opening and the promises, as every edition before the sixth found them. They knew no first
// steps, and knew a conclusion only by a summing word.
import ../../promises/finding { Promise }
import ../../promises/matching
import ../../promises/roadmap { Roadmap }
import ../concluding { has_summing_word }
import ../speech { Speech }

pub fn of(speech: Speech) -> List<Promise> { promises_in(speech, 0, speech.opening_size) }

pub fn opening_size(speech: Speech) -> Int {
  headed = finding.headed_opening_size(speech)
  if not promises_in(speech, 0, headed).is_empty() { return headed }
  last_named = matching.last_headings(speech, at => has_summing_word(speech.stacked_title(at)))
  for position in headed..speech.sections.size {
    if finding.are_named_after(promises_in(speech, position, position + 1), position, last_named) {
      return position + 1
    }
  }

  headed
}

fn promises_in(speech: Speech, first: Int, end: Int) -> List<Promise> {
  var found = Roadmap()
  for said in finding.own_sentences(speech, first, end) { found.add_points(said) }
  found.without_thesis()
}
