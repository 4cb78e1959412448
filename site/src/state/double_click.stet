// A double click's first half may put a drawing where its button was, which the second then lands
// on. Stet keeps that half from other buttons, but not from what listens to the pointer.
//
// Or the first half may add an outlet, and then the second mustn't.
import browser

// These allow for a slow double click, and for a finger that comes down a little to one side.
const longest_wait = 700ms
const farthest_pixels = 30.0

// Less is allowed for after an outlet, since on a phone a hallway's other wall is 22 pixels away.
const finger_slip = 20.0
const mouse_slip = 8.0

data Release { x: F64, y: F64, time: MonotonicTime, has_added: Bool, is_on_button: Bool = false }

var last: Release? = none
var is_adding = false

pub fn note_addition() { @is_adding = true }

pub fn note_release(event: PointerEvent) {
  @last = Release {
    x: event.client_x,
    y: event.client_y,
    time: Clock.monotonic(),
    has_added: @is_adding,
  }

  @is_adding = false
}

pub fn watch_buttons(page: Element) {
  page.on_click(event => {
    button = event.target?.as<Element>()?.closest("button, [role=menuitem]")
    if edit @last is some(release) { release.is_on_button = button is not none }
  }, capture: true)
}

pub fn is_second_half(event: PointerEvent) -> Bool {
  first = @last else return false
  first.is_on_button and first.is_doubled_by(event, farthest_pixels)
}

pub fn follows_addition(event: PointerEvent) -> Bool {
  first = @last else return false
  first.has_added and first.is_doubled_by(event, if event.touch { finger_slip } else { mouse_slip })
}

fn Release.is_doubled_by(self, event: PointerEvent, pixels: F64) -> Bool {
  Clock.monotonic() - @time < longest_wait
    and (event.client_x - @x).hypot(event.client_y - @y) < pixels
}
