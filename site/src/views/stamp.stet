// The adjudicator's marks: a rubber stamp, a point's number in a ring, and a subheading's arrow.
import icons { Icon }
import ../timing/bell { Stamp }

// The key makes a new element for each verdict, so that it's seen to come down on the paper.
pub view RubberStamp(stamp: Stamp) {
  <strong key={stamp.name} class="stamp ink-{stamp.name}">{stamp.label}</strong>
}

pub view PointNumber(number: Int) {
  <span class="ring" role="img" aria-label="Point {number}">"{number}"</span>
}

pub view Indent(depth: Int) {
  if depth > 0 {
    <span class="indent" style.margin-left="{depth - 1}em">
      <Icon name={icons.corner_down_right}/>
    </span>
  }
}
