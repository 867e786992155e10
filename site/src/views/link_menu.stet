// The menu with which the coach overrules the section that a promise was linked to.
import icons { Icon }
import widgets/menus { Menu, RadioItem }
import ../adjudication { Point }
import ../desk
import ../draft/draft { Ruling }
import ./stamp { Indent }

pub view LinkMenu(point: Point) {
  wording = point.promise.wording

  <Menu class="ghost small screen-only" aria-label="Relink point {point.number}">
    view label() { <Icon name={icons.link}/>"Relink" }
    <Choice wording={wording} ruling={:automatic}>"Let the form decide"</Choice>
    <hr/>
    for position, section in desk.form.timeline.speech.sections key position {
      if section.heading is some(heading) {
        <Choice wording={wording} ruling={:section(position)}>
          <Indent depth={section.depth}/>{heading.title}
        </Choice>
      }
    }
    <Choice wording={wording} ruling={:no_section}>"No section delivers it"</Choice>
  </Menu>
}

view Choice(wording: Str, ruling: Ruling, children: view()) {
  <RadioItem
    checked={desk.current.ruling_on(wording) == ruling}
    on.click={desk.rule(wording, ruling)}
  >
    children()
  </RadioItem>
}
