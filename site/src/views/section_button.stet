// The button on a heading in Part B, which strikes its whole section or restores it.
import icons { Icon }
import ../adjudication { Part }
import ../desk
import ../draft/striking { Offer }

// One button makes both offers, so that it keeps the focus.
pub view SectionButton(part: Part, offer: Offer) {
  <button
    class="ghost small"
    aria-label="{offer.label}: {part.title}"
    on.click={desk.toggle_section(part.position)}
  >
    <Icon name={if offer == :strike { icons.strikethrough } else { icons.rotate_ccw }}/>
    {offer.label}
  </button>
}
