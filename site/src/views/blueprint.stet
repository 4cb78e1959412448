// Draws the room itself: the sheet, the walls and the fixtures.
import ../drawing/arranging { Label }
import ../drawing/frame { Frame }
import ../drawing/scale { wall_thickness }
import ../drawing/trace { Spot, degrees, text_degrees }
import ../drawing/vector { Vector, svg_points }
import ../rules/room { Room }
import ./symbols { Symbol }

pub view Blueprint(frame: Frame, children: view(), ...svg) {
  <svg
    class="blueprint"
    viewBox="{frame.left} {frame.top} {frame.width} {frame.height()}"
    role="group"
    ...
  >
    <pattern id="square-feet" width="12" height="12" patternUnits="userSpaceOnUse">
      <rect class="grid-line" width="12" height="12" stroke-width={frame.unit()}/>
    </pattern>
    <rect
      x={frame.left}
      y={frame.top}
      width={frame.width}
      height={frame.height()}
      fill="url(#square-feet)"
    />
    children()
  </svg>
}

pub view RoomDrawing(room: Room, labels: [Label], unit: F64) {
  live walls = room.outline.walls()
  live corners = svg_points(room.outline.corners.map(corner => Vector.to(corner)))

  <clipPath id="indoors"><polygon points={@corners}/></clipPath>
  <polygon class="walls" points={@corners} stroke-width={2.0 * wall_thickness}/>
  <polygon class="floor" points={@corners}/>
  <polygon points={@corners} fill="url(#square-feet)"/>

  // Countertops go first, since sinks and ranges are set in them.
  for index, fixture in room.fixtures.sorted_by(it => it.kind != :counter) key index {
    <OnWall spot={Spot { wall: @walls[fixture.wall], offset: F64(fixture.offset) }}>
      <Symbol kind={fixture.kind} width={F64(fixture.width)} unit={unit}/>
    </OnWall>
  }
  for index, label in labels.filter(it => it.kind == :name) key index {
    <AtLabel label={label} unit={unit}>
      <text class="fixture-name" class.indoors={label.seat.inset > 0.0}>{label.text}</text>
    </AtLabel>
  }
}

// Inside this, x runs along the wall from the spot, and y runs into the room.
pub view OnWall(spot: Spot, children: view()) {
  <g transform="translate({spot.point().x} {spot.point().y}) rotate({degrees(spot.wall)})">
    children()
  </g>
}

// Inside this, sizes are in pixels from the point. The style sheet enlarges it on a small screen.
pub view Marker(point: Vector, unit: F64, turn: F64 = 0.0, children: view()) {
  <g transform="translate({point.x.to_fixed(1)} {point.y.to_fixed(1)}) rotate({turn}) scale({unit})">
    <g class="marker">children()</g>
  </g>
}

pub view AtLabel(label: Label, unit: F64, children: view()) {
  live turn = if label.kind.is_turned { text_degrees(label.seat.spot.wall) } else { 0.0 }

  <Marker point={label.seat.point()} unit={unit * label.seat.share} turn={@turn}>children()</Marker>
}

// The box behind a label's text, at just the size that was kept clear for it.
pub view LabelBox(label: Label, rounding: F64 = 4.0) {
  (width, height) = (label.width(), label.kind.height)

  <rect x={-width / 2.0} y={-height / 2.0} width={width} height={height} rx={rounding}/>
}

// A run that takes floor outlets is striped as well as purple, for a printer with no color.
pub view RunLine(points: Str, takes_floor: Bool, width: F64) {
  <g class={if takes_floor { "run floor-run" } else { "run barred-run" }} stroke-width={width}>
    <polyline points={points}/>
    if takes_floor {
      <polyline class="stripes" points={points} stroke-dasharray="{width / 4.0} {width}"/>
    }
  </g>
}

// An outlet in the wall is round, and one in the floor is square.
pub view OutletFace(radius: F64, is_in_floor: Bool) {
  if is_in_floor {
    <rect
      class="face in-floor"
      x={-radius}
      y={-radius}
      width={2.0 * radius}
      height={2.0 * radius}
      rx="3"
    />
  } else {
    <circle class="face" r={radius}/>
  }
}
