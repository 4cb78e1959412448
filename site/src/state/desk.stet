// Holds the worksheet, with its history and any drag that's under way.
//
// A drag changes only a draft. That's saved as one step when the drag ends, and is thrown away if
// anything interrupts it.
import storage
import extra/undo
import widgets/toasts
import ../drawing/dragging { Handle }
import ../drawing/vector { Vector }
import ../rules/review { Review }
import ../rules/sample { sample_room }
import ../rules/saved_work { SavedWork, read_saved_work }
import ../rules/spacing { starting_rules }
import ../rules/worksheet { Exercise, Worksheet }
import ./double_click
import ./notices

pub type Grip = outlet(number: Int) | room(handle: Handle, from: Vector)

data Drag { grip: Grip, draft: Worksheet, pointer: Int, x: F64, y: F64, has_moved: Bool = false }

pub type Part = outlet(number: Int) | room(Handle)

// Presses of the arrow keys that have moved one thing, with no other change between them.
data Streak { part: Part, start: Worksheet }

// A pointer may wobble by this many pixels during a click without moving anything.
const wobble = 3.0

const untouched = Worksheet(Exercise { room: sample_room(), rules: starting_rules })

live saved = storage.slot(
  "worksheet",
  SavedWork(untouched),
  from_text: read_saved_work,
  on.outside_change: forget_history(),
)

// The worksheet apart from any drag.
live settled = @saved.value.opened()

var history = undo.History<Worksheet>.new()
var drag: Drag? = none
var streak: Streak? = none

pub live sheet: Worksheet = @drag?.draft else @settled
pub live before_drag = @settled
pub live room = @sheet.exercise.room
pub live walls = @room.outline.walls()
pub live review = Review(@sheet)
pub live has_work = @settled != untouched
pub live is_dragging = @drag is not none
pub live can_undo = @history.can_undo()
pub live can_redo = @history.can_redo()

task notice_lost_save {
  run while @saved.is_unreadable

  notices.note_lost_save()
}

// Saving the worksheet as it was opened means that this is said just once.
task notice_left_out {
  restart on @saved.value

  left_out = @settled.lacks(@saved.value.outlets)
  if left_out.is_empty() { return }
  is_in_corner =
    @saved.value.outlets.any(outlet => not @settled.exercise.room.can_hold(outlet.place))
  if save(@settled, steps: 0) { notices.note_left_out(left_out, is_in_corner) }
}

// Returns false, and says why, if another tab has changed the worksheet first.
pub fn commit(next: Worksheet) -> ignorable Bool { apply(next, joins_last_step: false) }

// Commits a new room. It's plain that the old one's outlets go with it.
pub fn start_over(next: Worksheet) -> ignorable Bool {
  was_current = commit(next)
  notices.forget_removals()
  was_current
}

// Commits one press of an arrow key. One Undo takes back all that a held key has done in a streak,
// or all the presses for which an outlet has been gone.
pub fn nudge(part: Part, next: Worksheet, is_repeat: Bool) {
  if next == @settled { return cancel_drag() }
  start = before_nudges(part)
  is_still_short = start.outlets.size > max(@settled.outlets.size, next.outlets.size)
  joins_last_step = (is_repeat or is_still_short) and @streak?.part == part
  if apply(next, joins_last_step) { @streak = Streak { part, start } }
}

pub fn before_nudges(part: Part) -> Worksheet {
  if @streak is some(streak) and streak.part == part { streak.start } else { @settled }
}

fn apply(next: Worksheet, joins_last_step: Bool) -> Bool {
  @drag = none
  if next == @settled { return true }
  if not joins_last_step { @history.record(@settled) }
  save(next, steps: if joins_last_step { 0 } else { 1 })
}

pub fn step_back() {
  if @is_dragging { return cancel_drag() }
  var restored = copy @settled
  if @history.undo(edit restored) { save(restored, steps: -1) }
}

pub fn step_forward() {
  cancel_drag()
  var restored = copy @settled
  if @history.redo(edit restored) { save(restored, steps: 1) }
}

// A tab that was frozen may have missed another's save, and mustn't put older work in its place.
fn save(next: Worksheet, steps: Int) -> ignorable Bool {
  @streak = none
  notices.note_change(@settled, next, steps)
  shown = copy @saved.value
  was_current = @saved.change(newest => {
    if newest != shown { return false }
    newest = SavedWork(next)
    true
  })

  if not was_current {
    forget_history()
    toasts.show(
      "Another tab had changed this worksheet. This is the latest, so try that again.",
      kind: :warning,
    )
  }

  was_current
}

// Undo would otherwise erase what another tab has done.
fn forget_history() {
  cancel_drag()
  @streak = none
  @history.clear()
  notices.forget_removals()
}

// Only the main button starts a drag, and a second finger doesn't take over from the first.
pub fn can_begin_drag(event: PointerEvent) -> Bool {
  event.button == 0 and not @is_dragging and not double_click.began_on_button(event)
}

pub fn begin_drag(event: PointerEvent, grip: Grip, draft: Worksheet) {
  @drag = Drag { grip, draft, pointer: event.id, x: event.client_x, y: event.client_y }
}

// Returns what this pointer is dragging, once it has really moved.
pub fn follow(event: PointerEvent) -> Grip? {
  if edit @drag is some(drag) and drag.pointer == event.id {
    distance = (event.client_x - drag.x).hypot(event.client_y - drag.y)
    if distance > wobble { drag.has_moved = true }
    if drag.has_moved { return drag.grip }
  }

  none
}

pub fn preview(draft: Worksheet) {
  if edit @drag is some(drag) { drag.draft = draft }
}

pub fn is_dragged_by(event: PointerEvent) -> Bool { @drag?.pointer == event.id }

pub fn end_drag(event: PointerEvent) {
  if is_dragged_by(event) { commit(@sheet) }
}

pub fn cancel_drag() { @drag = none }
