// The apprentice's plan, and the bar of controls under it.
import icons { Icon }
import ../rules/naming
import ../rules/worksheet { Outlet }
import ../state/board
import ../state/desk
import ../state/practice
import ./icon_button { IconButton }
import ./practice_plan { PracticePlan }
import ./unrolling_plan { UnrollingPlan }

const unrolling_ms = 1600.0

pub view PracticeBoard() {
  var is_unrolled = false
  var progress = 0.0

  task animate {
    restart on @is_unrolled

    goal = if @is_unrolled { 1.0 } else { 0.0 }
    if Window.matches_media("(prefers-reduced-motion: reduce)") { @progress = goal }
    var last_frame = await Window.next_frame()
    while @progress != goal {
      now = await Window.next_frame()
      step = (now - last_frame) / unrolling_ms
      last_frame = now
      @progress = if @progress < goal {
        min(@progress + step, goal)
      } else {
        max(@progress - step, goal)
      }
    }
  }

  if @progress == 0.0 {
    <PracticePlan/>
  } else {
    <UnrollingPlan
      frame={board.backdrop.frame}
      labels={board.current_plan.labels}
      progress={@progress}
    />
  }
  <div class="board-bar">
    if @is_unrolled {
      <p><strong>"Each stretch is measured by itself."</strong>" The dots were corners."</p>
    } else if practice.chosen is some(outlet) {
      <OutletControls outlet={outlet}/>
    } else {
      <p><strong>"Click a wall or a countertop"</strong>" to add an outlet, then drag it along."</p>
    }
    <button
      on.click={
        @is_unrolled = not @is_unrolled
        desk.cancel_drag()
      }
    >
      <Icon name={icons.ruler}/>
      if @is_unrolled { "Roll up" } else { "Unroll" }
    </button>
  </div>
}

view OutletControls(outlet: Outlet) {
  <p class="whereabouts">
    <strong>{naming.title_of(desk.review, outlet)}</strong>
    " {naming.whereabouts(desk.review, outlet.place)}"
  </p>
  <IconButton label="An inch counterclockwise" on.click={practice.slide_chosen(-1)}>
    <Icon name={icons.rotate_ccw}/>
  </IconButton>
  <IconButton label="An inch clockwise" on.click={practice.slide_chosen(1)}>
    <Icon name={icons.rotate_cw}/>
  </IconButton>
  <IconButton label="Remove" on.click={practice.remove_chosen()}>
    <Icon name={icons.trash_2}/>
  </IconButton>
}
