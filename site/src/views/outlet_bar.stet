// The bar under the plan, which has the controls for the chosen outlet.
import icons { Icon }
import ../state/desk
import ../state/practice
import ./icon_button { IconButton }

pub view OutletBar() {
  <div class="board-bar">
    if practice.chosen is some(outlet) {
      <p class="whereabouts">
        <strong>"Outlet {outlet.number}"</strong>" {desk.review.whereabouts(outlet.place)}"
      </p>
      <IconButton label="An inch counterclockwise" on.click={practice.slide_chosen(-1)}>
        <Icon name={icons.rotate_ccw}/>
      </IconButton>
      <IconButton label="An inch clockwise" on.click={practice.slide_chosen(1)}>
        <Icon name={icons.rotate_cw}/>
      </IconButton>
      <IconButton label="Remove" on.click={practice.remove_chosen()}>
        <Icon name={icons.trash_2}/>
      </IconButton>
    } else {
      <p><strong>"Click a wall or a countertop"</strong>" to add an outlet, then drag it along."</p>
    }
  </div>
}
