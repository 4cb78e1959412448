import widgets/dialog
import ../state/link

// Asks before a link's exercise takes the place of someone's work.
pub view LinkOffer() {
  if link.offered is some(exercise) {
    <dialog.AlertDialog aria-label="Replace your worksheet?" on.close={link.decline()}>
      <h2>"Replace your worksheet?"</h2>
      <p>
        "This browser keeps just one, so the link's exercise will take the place of "
        "your room, rules and outlets."
      </p>
      <footer>
        <button on.click={link.decline()}>"Keep mine"</button>
        <button class="primary" on.click={link.start(exercise)}>"Open the link"</button>
      </footer>
    </dialog.AlertDialog>
  }
}
