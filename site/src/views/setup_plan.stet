// The plan on which an instructor changes the room.
import ../drawing/arranging { Label }
import ../drawing/dragging { Handle, grid }
import ../drawing/frame { Frame }
import ../drawing/labels { handle_radius, length_label, setup_labels }
import ../drawing/scale { Scale, wall_thickness }
import ../drawing/trace { Spot }
import ../drawing/vector { Vector, arrow_direction, svg_points }
import ../rules/fixture { Fixture }
import ../rules/outline { Wall }
import ../state/desk
import ../state/screen
import ../state/setup
import ./blueprint { AtLabel, Blueprint, LabelBox, Marker, OnWall, RoomDrawing }
import ./fixtures_form { width_field }
import ./symbols { heater_pixels }

// This many pixels around the room leave space to drag a wall outward.
const margin = 112.0

// The view is fitted again after a drag and not during it, or the wall would run from the pointer.
live frame = Frame.around(desk.before_drag.exercise.room.outline, margin: margin)
live unit = @frame.unit()
live labels = setup_labels(desk.room, Scale { unit: @unit, enlargement: screen.enlargement })

// A handle hears a press first, but only the plan can tell where on the sheet it was.
var pressed: Handle? = none

pub view SetupPlan() {
  <Blueprint
    frame={@frame}
    aria-label="Room editor"
    on.pointerdown={press(event)}
    on.pointermove={setup.drag_to(event, @frame.point_under(event))}
    on.pointerup={desk.end_drag(event)}
    on.pointercancel={desk.cancel_drag()}
  >
    <RoomDrawing room={desk.room} labels={@labels} unit={@unit}/>
    for index, wall in desk.walls key index {
      <WallHandle index={index} wall={wall} label={length_label(wall, @labels)}/>
    }
    // Countertops go first, so that what's set in them can be picked up.
    for is_counter in [true, false] {
      for index, fixture in desk.room.fixtures key index {
        if (fixture.kind == :counter) == is_counter {
          <FixtureHandle index={index} fixture={fixture}/>
        }
      }
    }
    for index, wall in desk.walls key index { <CornerHandle index={index} wall={wall}/> }
    if setup.chosen is some(fixture) and setup.chosen_index is some(index) {
      <EndHandle fixture={fixture} offset={fixture.offset} handle={:left_end(index)}/>
      <EndHandle fixture={fixture} offset={fixture.end()} handle={:right_end(index)}/>
    }
  </Blueprint>
  <div class="board-bar">
    if desk.is_dragging and setup.drag_refusal is some(message) {
      <p class="refusal" role="alert">{message}</p>
    } else {
      <p><strong>"Drag a wall, a corner or a fixture"</strong>" to change the room."</p>
    }
  </div>
}

fn press(event: PointerEvent) {
  handle = @pressed.take()
  if not desk.can_begin_drag(event) { return }
  match handle {
    some(held) => setup.grab(event, held, @frame.point_under(event))
    none => setup.choose(none)
  }
}

fn nudge(event: KeyEvent, handle: Handle) {
  direction = arrow_direction(event.key) else return
  event.prevent_default()
  setup.nudge(handle, direction.times(F64(grid)), event.repeat)
}

// Tab can't get there, since it chooses each handle that it passes.
fn go_to_fields(index: Int) {
  setup.choose(index)
  Window.focus(width_field)
}

view OutlineHandle(handle: Handle, label: Str, children: view()) {
  <g
    class="outline-handle"
    role="button"
    tabindex="0"
    aria-label={label}
    on.focus={setup.choose(none)}
    on.pointerdown={@pressed = handle}
    on.keydown={nudge(event, handle)}
  >
    children()
  </g>
}

view WallHandle(index: Int, wall: Wall, label: Label) {
  <OutlineHandle handle={:wall(index)} label="Wall {index + 1}">
    <polyline
      class="grip"
      points={svg_points([Vector.to(wall.from), Vector.to(wall.to)])}
      stroke-width={2.0 * wall_thickness + 2.0}
    />
    <AtLabel label={label} unit={@unit}>
      <LabelBox label={label} rounding={label.kind.height / 2.0}/>
      <text class="wall-length">{label.text}</text>
    </AtLabel>
  </OutlineHandle>
}

view CornerHandle(index: Int, wall: Wall) {
  <OutlineHandle handle={:corner(index)} label="Corner {index + 1}">
    <Marker point={Vector.to(wall.from)} unit={@unit}><circle r={handle_radius}/></Marker>
  </OutlineHandle>
}

view FixtureHandle(index: Int, fixture: Fixture) {
  // What's cut into the wall is held by the wall, which leaves a sink or a heater under a window
  // free.
  live depth = F64(fixture.kind.depth)
  live back = if @depth == 0.0 and fixture.kind != :heater { -wall_thickness - 5.0 } else { 0.0 }
  live front = match fixture.kind {
    :door => 24.0
    :heater => 4.0 + heater_pixels * @unit
    else => max(@depth, 4.0)
  }

  <OnWall spot={Spot { wall: desk.walls[fixture.wall], offset: F64(fixture.offset) }}>
    <rect
      class="handle"
      class.chosen={setup.chosen_index == index}
      y={@back}
      width={fixture.width}
      height={@front - @back}
      role="button"
      tabindex="0"
      aria-label="{fixture.kind.label} on wall {fixture.wall + 1}"
      on.focus={setup.choose(index)}
      on.keydown.enter.prevent={go_to_fields(index)}
      on.keydown.space.prevent={go_to_fields(index)}
      on.pointerdown={@pressed = :fixture(index)}
    />
  </OnWall>
}

view EndHandle(fixture: Fixture, offset: Int, handle: Handle) {
  live spot = Spot { wall: desk.walls[fixture.wall], offset: F64(offset) }

  <Marker point={@spot.point(inset: F64(fixture.kind.depth) / 2.0)} unit={@unit}>
    <circle class="end-handle" r="6" on.pointerdown={@pressed = handle}/>
  </Marker>
}
