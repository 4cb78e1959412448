// A double click's first half may put a drawing where its button was, which the second then lands
// on. Stet keeps that half from other buttons, but not from what listens to the pointer.
import browser

// These allow for a slow double click, and for a finger that comes down a little to one side.
const longest_wait = 700ms
const farthest_pixels = 30.0

data Release { x: F64, y: F64, time: MonotonicTime, is_on_button: Bool = false }

var last: Release? = none

pub fn note_release(event: PointerEvent) {
  @last = Release { x: event.client_x, y: event.client_y, time: Clock.monotonic() }
}

pub fn watch_buttons(page: Element) {
  page.on_click(event => {
    button = event.target?.as<Element>()?.closest("button, [role=menuitem]")
    if edit @last is some(release) { release.is_on_button = button is not none }
  }, capture: true)
}

pub fn is_second_half(event: PointerEvent) -> Bool {
  first = @last else return false
  first.is_on_button
    and Clock.monotonic() - first.time < longest_wait
    and (event.client_x - first.x).hypot(event.client_y - first.y) < farthest_pixels
}
