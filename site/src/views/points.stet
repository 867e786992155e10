// The points that the opening promises, each with its section and its stamp.
import ../adjudication { Part, Point }
import ../advice
import ../clock_text { show }
import ../desk
import ../promises/matching { Reason }
import ./link_menu { LinkMenu }
import ./stamp { PointNumber, RubberStamp }

live counted = desk.form.tally()

pub live tally = if @counted.promised == 0 {
  ""
} else {
  "The judge hears {@counted.heard} of {@counted.promised} in full."
}

pub view Points() {
  if desk.form.points.is_empty() {
    <p class="none-found">
      "No promises were found in the opening, so the judge may not know what to listen for. "
      "Try a line such as “I have two points: cost and safety.”"
    </p>
  } else {
    <ol class="points">
      for point in desk.form.points { <PointRow point={point}/> }
    </ol>
  }
}

view PointRow(point: Point) {
  is_withdrawn = desk.form.is_withdrawn(point)

  <li class.withdrawn={is_withdrawn}>
    <PointNumber number={point.number}/>
    <div>
      <div class="promise">
        <p class="wording">{point.promise.wording}</p><LinkMenu point={point}/>
      </div>
      <p class="fate">
        if is_withdrawn {
          "The promise is struck out, so this point isn’t counted."
        } else if point.link is some(link) and desk.parts.get(link.section) is some(part) {
          <a href="#section-{part.position}">{part.title}</a>
          " {fate(part)} "
          if advice.cut_needed(desk.form, point) is some(seconds) {
            if advice.can_be_saved(desk.form, point) {
              "Cut {show(seconds)} to save it. "
            } else {
              "No further cut can save it. "
            }
          }
          <i>{why_linked(link.reason)}</i>
        } else {
          "No headed section delivers this. Write one, or strike the promise."
        }
      </p>
    </div>
    <RubberStamp stamp={point.stamp}/>
  </li>
}

fn fate(part: Part) -> Text {
  match part.stamp {
    :heard => "ends at {show(part.end)}."
    :cut_short => "would end at {show(part.end)}."
    :never_reached => "would start at {show(part.start)}."
    :nothing_left | :no_section => "has no sentence left to say."
  }
}

fn why_linked(reason: Reason) -> Text {
  match reason {
    :heading_word(word) => "Linked by “{word}”."
    :first_sentence => "Linked by its first sentence."
    :same_number => "Linked by its number."
    :by_hand => "Linked by you."
  }
}
