// The bar under the plan, which has the controls for the chosen outlet.
import icons { Icon }
import ../state/desk
import ../state/practice

pub view OutletBar() {
  <div class="board-bar">
    if practice.chosen is some(outlet) {
      <p class="whereabouts">
        <strong>"Outlet {outlet.number}"</strong>" {desk.review.whereabouts(outlet.place)}"
      </p>
      <button
        class="icon"
        aria-label="An inch counterclockwise"
        data-tip="An inch counterclockwise"
        data-tip-keys="←"
        on.click={practice.slide_chosen(-1)}
      >
        <Icon name={icons.rotate_ccw}/>
      </button>
      <button
        class="icon"
        aria-label="An inch clockwise"
        data-tip="An inch clockwise"
        data-tip-keys="→"
        on.click={practice.slide_chosen(1)}
      >
        <Icon name={icons.rotate_cw}/>
      </button>
      <button on.click={practice.remove_chosen()}><Icon name={icons.trash_2}/>"Remove"</button>
    } else {
      <p><strong>"Click a wall or a countertop"</strong>" to add an outlet, then drag it along."</p>
    }
  </div>
}
