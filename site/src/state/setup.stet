// What an instructor does: entering the rules, and changing the room.
import widgets/toasts
import ../drawing/dragging { Handle, dragged }
import ../drawing/vector { Vector }
import ../rules/fixture { Fixture, Kind }
import ../rules/invent { Style, invent }
import ../rules/outline { Flaw, Outline }
import ../rules/remodel { add_fixture, place_fixture, remodeled, remove_fixture, step_fixture }
import ../rules/room { Misfit, Room }
import ../rules/spacing { Rules }
import ./desk

// Undo or another tab can shift the fixtures, so an index counts only while their kinds line up.
data Choice { index: Int, kinds: List<Kind> }

var choice: Choice? = none

// Why the room isn't following the pointer, during a drag that's gone too far.
pub var drag_refusal: Text? = none

live kinds = desk.room.fixtures.map(fixture => fixture.kind)
pub live chosen_index: Int? = if @choice?.kinds == @kinds { @choice?.index } else { none }

pub live chosen: Fixture? = if @chosen_index is some(index) {
  desk.room.fixtures.get(index)
} else {
  none
}

pub fn set_rules(rules: Rules) {
  var next = copy desk.sheet
  next.set_rules(rules)
  desk.commit(next)
}

pub fn invent_room(style: Style) { replace_room(invent(style, Random.below(1 << 48))) }

pub fn start_from(outline: Outline) { replace_room(Room.bare(outline)) }

fn replace_room(room: Room) {
  choose(none)
  desk.start_over(desk.sheet.with_new_room(room))
}

pub fn choose(index: Int?) {
  @choice = index.map(it => Choice { index: it, kinds: @kinds })
}

pub fn add(kind: Kind) {
  if change(room => add_fixture(room, kind)) { choose(desk.room.fixtures.size - 1) }
}

pub fn remove_chosen() {
  index = @chosen_index else return
  if change(room => remove_fixture(room, index)) { choose(none) }
}

pub fn place_chosen(wall: Size, offset: Int, width: Int) {
  index = @chosen_index else return
  _ = change(room => place_fixture(room, index, wall, offset, offset + width))
}

// Returns false, and says why, if the room can't take the change.
fn change(remodel: fn(Room) -> Room fails Flaw | Misfit) -> Bool {
  room = remodel(desk.room) catch refusal {
    toasts.show("{refusal}", kind: :warning)
    return false
  }

  desk.commit(remodeled(desk.sheet, room))
}

pub fn slide_chosen(inches: Int, is_repeat: Bool) {
  index = @chosen_index else return
  move_by_key(:fixture(index), is_repeat, room => step_fixture(room, index, inches))
}

pub fn nudge(handle: Handle, step: Vector, is_repeat: Bool) {
  move_by_key(handle, is_repeat, room => dragged(room, handle, Vector { x: 0.0, y: 0.0 }, step))
}

// As in a drag, the outlets start over at each move, so one that's only passed isn't removed.
fn move_by_key(handle: Handle, is_repeat: Bool, remodel: fn(Room) -> Room fails Flaw | Misfit) {
  room = remodel(desk.room) catch refusal {
    if not is_repeat { toasts.show("{refusal}", kind: :warning) }
    return
  }

  desk.nudge(:room(handle), remodeled(desk.before_nudges(:room(handle)), room), is_repeat)
}

pub fn grab(event: PointerEvent, handle: Handle, from: Vector) {
  @drag_refusal = none
  choose(handle.fixture_index())
  desk.begin_drag(event, :room(handle, from), desk.sheet)
}

// Each move starts over from the saved room, so a door that passes over an outlet doesn't remove
// it.
pub fn drag_to(event: PointerEvent, to: Vector) {
  some(:room(handle, from)) = desk.follow(event) else return
  room = dragged(desk.before_drag.exercise.room, handle, from, to) catch refusal {
    @drag_refusal = "{refusal}"
    return
  }

  @drag_refusal = none
  desk.preview(remodeled(desk.before_drag, room))
}
