// blueprint.css enlarges the plan's markers by this much on a small screen.
pub const largest_enlargement = 1.6

pub var enlargement = current_enlargement()

task follow_window {
  loop {
    await Window.wait_for(["resize"])
    @enlargement = current_enlargement()
  }
}

fn current_enlargement() -> F64 {
  if Window.matches_media("(max-width: 600px)") { largest_enlargement } else { 1.0 }
}
