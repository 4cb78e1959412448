// Tells a person of work that has gone.
//
// A toast with a button goes when its task stops, so these are taken back once they're untrue.
import widgets/toasts
import ../rules/sample { sample_room }
import ../rules/wording { listed }
import ../rules/worksheet { Worksheet }
import ./desk

// The outlets that changes to the room or the rules have lately removed, and that are still gone.
var removed: List<Int> = []

// How many steps Undo has to take before the one that removed the first of those.
var later_steps = 0

var is_save_lost = false

// `steps` is how far the change has moved through the history, which is -1 for an Undo.
pub fn note_change(before: Worksheet, after: Worksheet, steps: Int) {
  @removed.retain(number => after.outlet(number) is none)
  @later_steps = if @removed.is_empty() { 0 } else { @later_steps + steps }
  if before.exercise != after.exercise {
    @removed = (@removed + after.lacks(before.outlets)).sorted()
  }
}

pub fn forget_removals() { @removed = [] }

task tell_of_removals {
  run while not @removed.is_empty()
  restart on @removed, @later_steps > 0

  them = if @removed.size == 1 { "it" } else { "them" }
  how = if @later_steps > 0 { ", in more than one step" } else { "" }
  text = "{were_removed(@removed)}. Undo brings {them} back{how}."
  _ = await toasts.show_with_button(text, "OK", kind: :warning)
  forget_removals()
}

// An outlet that's left out for being in a barred run gets no reason.
pub fn note_left_out(numbers: [Int], is_in_corner: Bool) {
  why = if is_in_corner { " A fixture in a corner now takes up the wall beside it." } else { "" }
  toasts.show("{were_removed(numbers)} from your saved work.{why}", kind: :warning, duration: 0s)
}

pub fn note_lost_save() { @is_save_lost = true }

task tell_of_lost_save {
  run while @is_save_lost
  restart on @is_sample

  instead = if @is_sample { ", so this is the sample room" } else { "" }
  text = "Your saved work couldn't be read{instead}."
  _ = await toasts.show_with_button(text, "OK", kind: :error, duration: 0s)
  @is_save_lost = false
}

live is_sample = desk.before_drag.exercise.room == sample_room()

fn were_removed(numbers: [Int]) -> Text {
  names = listed(numbers.map(number => "{number}"))
  if numbers.size == 1 { "Outlet {names} was removed" } else { "Outlets {names} were removed" }
}
