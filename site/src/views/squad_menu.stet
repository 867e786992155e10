// The menu that saves a student's pace, and brings it back for their next speech.
import widgets/menus { Menu, MenuItem }
import ../clock_text
import ../desk
import ../squad { Student }

pub view SquadMenu() {
  <Menu class="link">
    view label() { "Saved speakers" }
    for student in squad.students {
      <MenuItem on.click={call_up(student)}>
        "{student.name}, {clock_text.show_tenths(student.pace.tenths)} seconds"
      </MenuItem>
    }
    if not squad.students.is_empty() { <hr/> }
    <MenuItem disabled={desk.speaker.is_blank()} on.click={squad.remember(desk.speaker, desk.pace)}>
      if desk.speaker.is_blank() {
        "Enter a name to save this pace"
      } else {
        "Save this pace for {desk.speaker.trim()}"
      }
    </MenuItem>
    if squad.students.first_where(student => student.is_called(desk.speaker)) is some(known) {
      <MenuItem on.click={squad.forget(known.name)}>"Forget {known.name}"</MenuItem>
    }
  </Menu>
}

fn call_up(student: Student) {
  desk.set_speaker(student.name)
  desk.set_pace(student.pace)
}
