import browser
import icons { Icon }
import widgets/toasts
import ../state/desk
import ../state/link
import ../state/mode

pub view Handout() {
  var page = window.location.href
  live address = link.address_of(@page, desk.before_drag.exercise)

  action copy_link() {
    skip if running

    if await Clipboard.write(@address) {
      toasts.show("The link is copied.", kind: :success)
    } else {
      toasts.show(
        "This browser wouldn't copy it, so select the link and copy it yourself.",
        kind: :error,
      )
    }
  }

  <section class="card step">
    <h2>"Hand it out"</h2>
    <p class="muted summary">
      "This room has {desk.review.stretches.size.with_noun("stretch", "stretches")} "
      "and needs {desk.review.model.size.with_noun("outlet", "outlets")}. "
      "The link holds the room and your rules, with no outlets."
    </p>
    <div class="row handout">
      <input readonly aria-label="Link to this exercise" value={@address}/>
      <button on.click={copy_link()}><Icon name={icons.link}/>"Copy link"</button>
      <button class="primary" on.click={mode.switch_to(:practice)}>"Try it"</button>
    </div>
  </section>
}
