import browser

// A finger doesn't move the focus when it comes down, as a mouse does. So this takes it away before
// a plan or a ruler hears the press. A field then sends its entry, and keys go to what's pressed.
pub fn release_focus_on_touch(workspace: Element) {
  workspace.on_pointerdown(event => {
    drawing = event.target?.as<Element>()?.closest(".board .blueprint, .ruler")
    if drawing is not none and event.pointer_type != "mouse" { release_focus() }
  }, capture: true)
}

fn release_focus() {
  if document.active_element?.as<HTMLElement>() is some(control) { control.blur() }
  if document.active_element?.as<SVGElement>() is some(handle) { handle.blur() }
}
