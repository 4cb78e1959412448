// The plan on which an instructor changes the room.
import ../drawing/dragging { Handle }
import ../drawing/frame { whole_sheet }
import ../drawing/trace { Spot }
import ../rules/fixture { Fixture }
import ../state/desk
import ../state/setup
import ./blueprint { Blueprint, Marker, OnWall, RoomDrawing }
import ./symbols { depth_of, wall_thickness }

const unit = whole_sheet.unit()

// A handle hears a press first, but only the plan can tell where on the sheet it was.
var pressed: Handle? = none

pub view SetupPlan() {
  <Blueprint
    frame={whole_sheet}
    aria-label="Room editor"
    on.pointerdown={press(event)}
    on.pointermove={setup.drag_to(event, whole_sheet.point_under(event))}
    on.pointerup={desk.end_drag(event)}
    on.pointercancel={desk.cancel_drag()}
  >
    <RoomDrawing room={desk.room} unit={unit}/>
    // Countertops go first, so that what's set in them can be picked up.
    for is_counter in [true, false] {
      for index, fixture in desk.room.fixtures key index {
        if (fixture.kind == :counter) == is_counter {
          <FixtureHandle index={index} fixture={fixture}/>
        }
      }
    }
    if setup.chosen is some(fixture) and setup.chosen_index is some(index) {
      <EndHandle fixture={fixture} offset={fixture.offset} handle={:left_end(index)}/>
      <EndHandle fixture={fixture} offset={fixture.end()} handle={:right_end(index)}/>
    }
  </Blueprint>
  <div class="board-bar">
    if desk.is_dragging and setup.obstacle is some(message) {
      <p class="obstacle" role="alert">{message}</p>
    } else {
      <p><strong>"Drag a fixture"</strong>" along the walls."</p>
    }
  </div>
}

fn press(event: PointerEvent) {
  handle = @pressed.take()
  if not desk.can_begin_drag(event) { return }
  match handle {
    some(held) => setup.grab(event, held, whole_sheet.point_under(event))
    none => setup.choose(none)
  }
}

view FixtureHandle(index: Int, fixture: Fixture) {
  // What's cut into the wall is held by the wall, which leaves a sink under a window free.
  live depth = depth_of(fixture.kind)
  live back = if @depth == 0.0 { -wall_thickness - 5.0 } else { 0.0 }
  live front = if fixture.kind == :door { 24.0 } else { max(@depth, 4.0) }

  <OnWall spot={Spot { wall: desk.walls[fixture.wall], offset: F64(fixture.offset) }}>
    <rect
      class="handle"
      class.chosen={setup.chosen_index == index}
      y={@back}
      width={fixture.width}
      height={@front - @back}
      role="button"
      tabindex="0"
      aria-label="{fixture.kind.label} on wall {fixture.wall + 1}"
      on.focus={setup.choose(index)}
      on.pointerdown={@pressed = :fixture(index)}
    />
  </OnWall>
}

view EndHandle(fixture: Fixture, offset: Int, handle: Handle) {
  live spot = Spot { wall: desk.walls[fixture.wall], offset: F64(offset) }

  <Marker point={@spot.point(inset: depth_of(fixture.kind) / 2.0)} unit={unit}>
    <circle class="end-handle" r="6" on.pointerdown={@pressed = handle}/>
  </Marker>
}
