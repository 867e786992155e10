// The adjudicator's marks: a rubber stamp, and a point's number in a ring.
import ../timing/bell { Stamp }

// The key makes a new element for each verdict, so that it's seen to come down on the paper.
pub view RubberStamp(stamp: Stamp) {
  <strong key={stamp.name} class="stamp ink-{stamp.name}">{stamp.label}</strong>
}

pub view PointNumber(number: Int) {
  <span class="ring" role="img" aria-label="Point {number}">"{number}"</span>
}
