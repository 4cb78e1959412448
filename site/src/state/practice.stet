// What an apprentice does: placing, sliding and removing outlets.
import widgets/toasts
import ../rules/finding { Finding }
import ../rules/fixture { Kind }
import ../rules/measure { measures }
import ../rules/mounting { loneliest_mount, nearest_mount, nearest_mount_along, slide }
import ../rules/naming { name_of }
import ../rules/worksheet { Exercise, Outlet, Worksheet }
import ./desk
import ./double_click

var chosen_number: Int? = none

// Keeping the exercise here means that a new room or new rules hide the answer again.
var revealed: Exercise? = none

pub live is_comparing = @revealed == desk.sheet.exercise

pub live chosen: Outlet? = if @chosen_number is some(number) {
  desk.sheet.outlet(number)
} else {
  none
}

pub fn choose(number: Int?) { @chosen_number = number }

pub fn toggle_comparing() {
  @revealed = if @is_comparing { none } else { desk.sheet.exercise }
}

// Adds an outlet halfway along the longest part of a stretch that has none, or as near as is
// allowed. If that's another's place, it goes as far from them all as it can.
pub fn press_plus(event: PointerEvent, finding: Finding) {
  if double_click.began_on_plus(event) { return }
  longest = measures(finding).max_by(measure => measure.length) else return
  halfway = (longest.offset + longest.length / 2) % finding.stretch().length
  var mount =
    nearest_mount_along(finding.strip, halfway) else return say_all_barred(name_of(finding))
  var next = copy desk.sheet
  if next.outlet_at(mount) is not none {
    mount =
      loneliest_mount(finding.strip, next.places()) else return say_all_taken(name_of(finding))
  }

  choose(next.add_outlet(mount))
  desk.commit(next)
}

pub fn press_wall(event: PointerEvent, pressed: Int) {
  // The last wall's far end is the first wall's start.
  place = pressed % desk.room.outline.perimeter()
  if in_the_way(place) is some(kind) { return refuse(kind) }
  mount = nearest_mount(desk.sheet.strips, place) else return say_all_barred("these walls")
  place_and_grab(event, mount)
}

pub fn press_ruler(event: PointerEvent, finding: Finding, offset: Int) {
  if in_the_way(finding.stretch().place_at(offset)) is some(kind) { return refuse(kind) }
  mount = nearest_mount_along(finding.strip, offset) else return say_all_barred(name_of(finding))
  place_and_grab(event, mount)
}

// Glass or a heater isn't in the way where a floor outlet can go in front of it.
fn in_the_way(place: Int) -> Kind? {
  if desk.sheet.allows(place) { return none }
  desk.room.break_at(place) else desk.room.barrier_at(place)
}

fn refuse(kind: Kind) {
  toasts.show("An outlet can't go where the {kind.noun()} is.")
}

fn say_all_barred(name: Str) { toasts.show("Outlets are barred all along {name}.") }

fn say_all_taken(name: Str) {
  toasts.show("Every allowed place on {name} already has an outlet.")
}

// Adds an outlet, unless there's one there already, and keeps hold of it until the pointer is let
// go.
fn place_and_grab(event: PointerEvent, mount: Int) {
  var next = copy desk.sheet
  if next.outlet_at(mount) is some(other) { return grab(event, other.number) }
  if not double_click.use_up_addition(event) { return }
  number = next.add_outlet(mount)
  choose(number)
  desk.begin_drag(event, :outlet(number), next)
}

pub fn grab(event: PointerEvent, number: Int) {
  if not desk.can_begin_drag(event) { return }
  choose(number)
  desk.begin_drag(event, :outlet(number), desk.sheet)
}

pub fn drag_to(event: PointerEvent, mount: Int?) {
  some(:outlet(number)) = desk.follow(event) else return
  var next = copy desk.sheet
  next.move_outlet(number, mount else return)
  desk.preview(next)
}

pub fn slide_chosen(inches: Int, is_repeat: Bool = false) {
  outlet = @chosen else return
  var next = copy desk.sheet
  next.move_outlet(outlet.number, slide(desk.sheet.strips, outlet.place, inches) else return)
  desk.nudge(:outlet(outlet.number), next, is_repeat)
}

pub fn remove_chosen() {
  outlet = @chosen else return
  var next = copy desk.sheet
  next.remove_outlet(outlet.number)
  desk.commit(next)
}

pub fn clear_outlets() { desk.commit(Worksheet(desk.sheet.exercise)) }
