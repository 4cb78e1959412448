// Keeps the second half of a double click from doing harm. There are three rules, each for a
// different first half: on a button, on a wall or a ruler, and on a stretch's + button.
import browser
import ./practice

// This allows for a slow double click.
const longest_wait = 700ms

// How many pixels apart the two halves may be. After a button, that allows for a finger that comes
// down a little to one side.
const slip_after_button = 30.0

// Less is allowed for after an outlet, since on a phone a hallway's other wall is 22 pixels away.
const finger_slip = 20.0
const mouse_slip = 8.0

data Click { x: F64, y: F64, time: MonotonicTime, has_added: Bool, is_on_button: Bool = false }

var last: Click? = none

// Whether the click that's under way has added an outlet.
var has_added = false

// A button may put a drawing in its own place, which the second half then lands on. Stet keeps that
// half from other buttons, but not from what listens to the pointer.
pub fn began_on_button(event: PointerEvent) -> Bool {
  first = @last else return false
  first.is_on_button and first.is_doubled_by(event, slip_after_button)
}

// A double click on a wall or a ruler may add one outlet. This uses that up, or returns false if
// the first half already has.
pub fn use_up_addition(event: PointerEvent) -> Bool {
  if began_by_adding(event) { return false }
  @has_added = true
  true
}

fn began_by_adding(event: PointerEvent) -> Bool {
  // A new outlet is chosen. If none is now, then Escape, Delete or Undo has come between the two
  // clicks, so the second is meant.
  if practice.chosen is none { return false }
  first = @last else return false
  first.has_added and first.is_doubled_by(event, if event.touch { finger_slip } else { mouse_slip })
}

// The browser counts the clicks on a + button. A double click there is one, but each tap counts.
pub fn began_on_plus(event: PointerEvent) -> Bool { event.click_count == 2 and not event.touch }

pub fn note_release(event: PointerEvent) {
  @last = Click {
    x: event.client_x,
    y: event.client_y,
    time: Clock.monotonic(),
    has_added: @has_added,
  }

  @has_added = false
}

pub fn watch_buttons(page: Element) {
  page.on_click(event => {
    button = event.target?.as<Element>()?.closest("button, [role=menuitem]")
    if edit @last is some(click) { click.is_on_button = button is not none }
  }, capture: true)
}

fn Click.is_doubled_by(self, event: PointerEvent, pixels: F64) -> Bool {
  Clock.monotonic() - @time < longest_wait
    and (event.client_x - @x).hypot(event.client_y - @y) < pixels
}
