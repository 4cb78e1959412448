// How much the style sheet is enlarging the plan's markers.
import ../drawing/scale { largest_enlargement }

pub var enlargement = current_enlargement()

task follow_window {
  loop {
    await Window.wait_for(["resize"])
    @enlargement = current_enlargement()
  }
}

fn current_enlargement() -> F64 {
  if Window.matches_media("(max-width: 600px)") { largest_enlargement } else { 1.0 }
}
