// Whether the page is being used by an apprentice or by the instructor.
import ./desk
import ./practice
import ./setup

pub table Mode | label: Str {
  practice     | "Practice"
  setup        | "Set up"
}

pub var current = Mode.practice

pub fn switch_to(mode: Mode) {
  desk.cancel_drag()
  practice.choose(none)
  setup.choose(none)
  @current = mode
}
