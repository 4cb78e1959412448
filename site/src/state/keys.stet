// The keyboard's shortcuts.
import browser
import widgets/shortcuts { Command }
import ./desk
import ./practice
import ./setup

pub type Action = slide(inches: Int) | remove | cancel | undo | redo

const for_chosen: List<Command<Action>> = [
  Command { id: :slide(1), label: "Slide an inch clockwise", keys: "right" },
  Command { id: :slide(-1), label: "Slide an inch counterclockwise", keys: "left" },
  Command { id: :slide(12), label: "Slide a foot clockwise", keys: "shift+right" },
  Command { id: :slide(-12), label: "Slide a foot counterclockwise", keys: "shift+left" },
  Command { id: :remove, label: "Remove", keys: "delete" },
]

// A Mac's Delete key is Backspace. The help doesn't need to list it twice.
const backspace = Command { id: Action.remove, label: "Remove", keys: "backspace" }

const for_any_time: List<Command<Action>> = [
  Command { id: :cancel, label: "Cancel a drag", keys: "escape" },
  Command { id: :undo, label: "Undo", keys: "mod+z" },
  Command { id: :redo, label: "Redo", keys: "mod+shift+z" },
]

pub const listed: List<Command<Action>> = for_chosen + for_any_time

var listener = shortcuts.Listener()

live commands = if practice.chosen is none and setup.chosen is none {
  for_any_time
} else {
  listed + [backspace]
}

pub fn press(event: KeyEvent) {
  asked = @listener.press(event, if is_in_field() { for_any_time } else { @commands }) else return
  match asked {
    :slide(inches) if setup.chosen is not none => setup.slide_chosen(inches, event.repeat)
    :slide(inches) => practice.slide_chosen(inches, is_repeat: event.repeat)
    :remove if setup.chosen is not none => setup.remove_chosen()
    :remove => practice.remove_chosen()
    :cancel => cancel()
    :undo => desk.step_back()
    :redo => desk.step_forward()
  }
}

// Neither the listener nor `event.in_text_field` counts a field that's read-only.
fn is_in_field() -> Bool {
  document.active_element?.closest("input, textarea, select") is not none
}

fn cancel() {
  if desk.is_dragging { return desk.cancel_drag() }
  practice.choose(none)
  setup.choose(none)
}
