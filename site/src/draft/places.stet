// Finds a sentence or a heading again after the draft has been edited.
import ./speech { Speech }

// Places with the same words are twins, and only their contexts can tell them apart.
pub data Place { words: Text, context: List<Text> }

// A sentence's context is the headings that it comes under.
pub fn of_sentences(speech: Speech) -> List<Place> {
  claim result.size == speech.sentences.size
  claim every at, place in result { place.words == speech.sentences[at].text() }

  var places = List<Place>()
  for position, section in speech.sections {
    invariant places.size == if position == 0 { 0 } else { speech.sections[position - 1].to }

    context = speech.titles_down_to(position)
    for at in section.from..section.to {
      places.push(Place { words: speech.sentences[at].text(), context })
    }
  }

  places
}

// A heading's context has its first sentence too, since a main heading comes under no other.
pub fn of_sections(speech: Speech) -> List<Place> {
  claim result.size == speech.sections.size
  claim every at, place in result { place.words == speech.sections[at].title() }

  var places = List<Place>()
  for position, section in speech.sections {
    first = speech.first_written(speech.whole(position))?.text()
      else speech.sentences.get(section.from)?.text()
      else ""
    context = speech.titles_down_to(position) + [first]
    places.push(Place { words: section.title(), context })
  }

  places
}

// Whether these words are at this position, and nowhere else.
spec fn has_no_twin(places: [Place], position: Int, words: Text) -> Bool {
  0 <= position < places.size
    and every at, place in places { (place.words == words) == (at == position) }
}

// The position that a place has moved to. It's none if its words are gone, or if it has gained or
// lost a twin that it could be mistaken for. Twins that can't be told apart keep their order.
pub fn follow(before: [Place], after: [Place], position: Int) -> Int? {
  claim if result is some(moved) {
    0 <= position < before.size
      and 0 <= moved < after.size
      and after[moved].words == before[position].words
  }

  claim every moved, place in after {
    if has_no_twin(before, position, place.words) and has_no_twin(after, moved, place.words) {
      result == moved
    }
  }

  place = try before.get(position)
  (from, to) = (look_alikes(before, after, place), look_alikes(after, before, place))
  if from.size != to.size { return none }
  to[try from.find(position)]
}

// The positions in `places` that could be `place`. Where both drafts have as many twins in some
// context, those are taken to have stayed there. The rest are all alike, since their headings may
// have been reworded.
fn look_alikes(places: [Place], others: [Place], place: Place) -> List<Int> {
  claim every at in result { 0 <= at < places.size and places[at].words == place.words }

  // Words with no twin are found whatever their context, and whichever draft `place` came from.
  spec is_lone_other =
    others.has(place) and others.all(it => it.words != place.words or it == place)
  claim every at, own in places {
    if has_no_twin(places, at, place.words) and (own == place or is_lone_other) { result == [at] }
  }

  has_stayed = is_settled(places, others, place)
  var found = List<Int>()
  for at, twin in places {
    if twin.words != place.words { continue }
    if twin == place or not (has_stayed or is_settled(places, others, twin)) { found.push(at) }
  }

  found
}

fn is_settled(places: [Place], others: [Place], place: Place) -> Bool {
  places.count(it => it == place) == others.count(it => it == place)
}
