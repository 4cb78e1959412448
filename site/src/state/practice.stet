// What an apprentice does: placing, sliding and removing outlets.
import widgets/toasts
import ../rules/measure { measures }
import ../rules/mounting { nearest_mount, nearest_mount_along, slide }
import ../rules/review { Finding }
import ../rules/worksheet { Exercise, Outlet, Worksheet }
import ./desk

var chosen_number: Int? = none

// Keeping the exercise here means that a new room or new rules hide the answer again.
var revealed: Exercise? = none

pub live is_comparing = @revealed == desk.sheet.exercise

pub live chosen: Outlet? = if @chosen_number is some(number) {
  desk.sheet.outlet(number)
} else {
  none
}

pub fn choose(number: Int?) { @chosen_number = number }

pub fn toggle_comparing() {
  @revealed = if @is_comparing { none } else { desk.sheet.exercise }
}

// Adds an outlet, and keeps hold of it until the pointer is let go.
pub fn place_and_grab(event: PointerEvent, mount: Int?) {
  var next = copy desk.sheet
  number = next.add_outlet(mount else return)
  choose(number)
  desk.begin_drag(event, :outlet(number), next)
}

// Adds an outlet halfway along the longest part of a stretch that has none, or as near as is
// allowed.
pub fn add_to(finding: Finding) {
  longest = measures(finding).max_by(measure => measure.length) else return
  halfway = (longest.offset + longest.length / 2) % finding.stretch.length
  var next = copy desk.sheet
  choose(next.add_outlet(nearest_mount_along(finding.strip(), halfway) else return))
  desk.commit(next)
}

pub fn press_wall(event: PointerEvent, place: Int) {
  if desk.room.break_at(place) is some(kind) {
    toasts.show("An outlet can't go where the {kind.noun()} is.")
  } else {
    place_and_grab(event, nearest_mount(desk.sheet.strips, place))
  }
}

pub fn grab(event: PointerEvent, number: Int) {
  if not desk.can_begin_drag(event) { return }
  choose(number)
  desk.begin_drag(event, :outlet(number), desk.sheet)
}

pub fn drag_to(event: PointerEvent, mount: Int?) {
  some(:outlet(number)) = desk.follow(event) else return
  var next = copy desk.sheet
  next.move_outlet(number, mount else return)
  desk.preview(next)
}

pub fn slide_chosen(inches: Int, is_repeat: Bool = false) {
  outlet = @chosen else return
  var next = copy desk.sheet
  next.move_outlet(outlet.number, slide(desk.sheet.strips, outlet.place, inches) else return)
  desk.nudge(:outlet(outlet.number), next, is_repeat)
}

pub fn remove_chosen() {
  outlet = @chosen else return
  var next = copy desk.sheet
  next.remove_outlet(outlet.number)
  desk.commit(next)
}

pub fn clear_outlets() { desk.commit(Worksheet(desk.sheet.exercise)) }
