// The plan on which an apprentice places outlets.
import ../drawing/hold { Hold, spot_near }
import ../drawing/scale { red_depth, wall_thickness }
import ../drawing/seats {
  Seat, core_radius, diamond_radius, face_radius, halo_radius, has_space_for_halo,
}
import ../drawing/shading { shades }
import ../drawing/trace { Spot, path_along, path_between, spot_at }
import ../drawing/vector { svg_points }
import ../rules/finding { Finding }
import ../rules/mounting { nearest_mount }
import ../rules/naming
import ../rules/stretch { Stretch }
import ../rules/worksheet { Outlet }
import ../state/board
import ../state/desk
import ../state/practice
import ./blueprint { Blueprint, Marker, OutletFace, RoomDrawing, RunLine }
import ./dimensions { DimensionLines, StretchLabels, Tape }

var hovered: Int? = none
var last_hold: Hold? = none

live scale = board.backdrop.scale
live unit = @scale.unit

pub view PracticePlan() {
  <Blueprint
    frame={board.backdrop.frame}
    aria-label="Floor plan"
    on.pointerdown={press(event)}
    on.pointermove={move(event)}
    on.pointerup={desk.end_drag(event)}
    on.pointerleave={@hovered = none}
    on.pointercancel={desk.cancel_drag()}
  >
    <RoomDrawing room={desk.room} labels={board.current_plan.labels} unit={@unit}/>
    for finding in desk.review.findings {
      <DimensionLines finding={finding} lanes={board.backdrop.lanes} unit={@unit}/>
    }
    <StretchLabels labels={board.current_plan.labels} unit={@unit}/>
    // The red comes after the dimensions, so that not even a line is drawn over it.
    <g clip-path="url(#indoors)">
      for finding in desk.review.findings { <Coverage finding={finding}/> }
    </g>
    for finding in desk.review.findings {
      <BarredRuns finding={finding}/>
    }
    <Diamonds are_crowded={false}/>
    for face in board.current_plan.faces key face.outlet.number {
      <OutletOnPlan outlet={face.outlet} seat={face.seat}/>
    }
    <Diamonds are_crowded={true}/>
    if @hovered is some(place) and desk.review.finding_at(place) is some(finding) {
      <Tape finding={finding} place={place} walls={desk.walls} scale={@scale}/>
    }
  </Blueprint>
}

fn wall_under(event: PointerEvent) -> Spot? {
  spot_near(desk.walls, board.backdrop.frame.point_under(event))
}

fn press(event: PointerEvent) {
  @hovered = none
  if desk.can_begin_drag(event) {
    match wall_under(event) {
      some(spot) => practice.press_wall(event, spot.place())
      none => practice.choose(none)
    }
  }

  // An outlet hears a press first, but only the plan can tell where on the sheet it was.
  if desk.is_dragged_by(event) and practice.chosen is some(outlet) {
    wall = spot_at(desk.walls, outlet.place).wall
    @last_hold = Hold { wall, from: board.backdrop.frame.point_under(event) }
  }
}

fn move(event: PointerEvent) {
  @hovered = if desk.is_dragging { none } else { wall_under(event)?.place() }
  spot = @last_hold?.spot_under(board.backdrop.frame.point_under(event), desk.walls) else return
  practice.drag_to(event, nearest_mount(desk.sheet.strips, spot.place()))
}

// Gaps are wider as well as red, for someone who can't tell red from green.
view Coverage(finding: Finding) {
  <Band
    run={finding.stretch()}
    depth={6.0}
    class={if finding.is_exempt { "band exempt" } else { "band served" }}
  />
  for gap in finding.gaps key gap.start { <Band run={gap} depth={red_depth} class="band too-far"/> }
}

// The part of the line that's outside the room is clipped off. It stays within the wall, or it
// would come out on a divider's other face.
view Band(run: Stretch, depth: F64, ...polyline) {
  live inside = depth * @unit
  live outside = min(@inside, wall_thickness)

  <polyline
    points={svg_points(
      path_along(desk.walls, run.start, run.length, inset: (@inside - @outside) / 2.0)
    )}
    stroke-width={@inside + @outside}
    ...
  />
}

// These are drawn in the wall, where they hide none of the red, and leave some of any glass
// showing.
view BarredRuns(finding: Finding) {
  live start = F64(finding.stretch().start)

  for index, shade in shades(finding) key index {
    points = svg_points(path_between(desk.walls, @start + shade.from, @start + shade.to, -1.4))
    <RunLine points={points} takes_floor={shade.takes_floor} width={2.8}/>
  }
}

view Diamonds(are_crowded: Bool) {
  for diamond in board.current_plan.diamonds {
    if diamond.is_crowded == are_crowded {
      <ModelOutlet place={diamond.place} seat={diamond.seat}/>
    }
  }
}

view ModelOutlet(place: Int, seat: Seat) {
  <g class="model-outlet">
    <polyline class="stem" points={svg_points([spot_at(desk.walls, place).point(), seat.point()])}/>
    <Marker point={seat.point()} unit={@unit * seat.share}>
      <path d="M0 {-diamond_radius}L{diamond_radius} 0L0 {diamond_radius}L{-diamond_radius} 0z"/>
      if desk.review.is_in_floor(place) {
        <rect
          class="in-floor"
          x={-core_radius}
          y={-core_radius}
          width={2.0 * core_radius}
          height={2.0 * core_radius}
        />
      }
    </Marker>
  </g>
}

view OutletOnPlan(outlet: Outlet, seat: Seat) {
  live center = seat.point()

  <g
    class="outlet"
    class.chosen={practice.chosen == outlet}
    role="slider"
    tabindex="0"
    aria-label={naming.title_of(desk.review, outlet)}
    aria-valuemax={desk.room.outline.perimeter()}
    aria-valuenow={outlet.place}
    aria-valuetext={naming.whereabouts(desk.review, outlet.place)}
    on.keydown={practice.choose(outlet.number)}
    on.focus={practice.choose(outlet.number)}
    on.pointerdown={practice.grab(event, outlet.number)}
  >
    // A press on the wall right behind an outlet takes hold of it, and doesn't add another.
    <polyline
      class="grip"
      points={svg_points([seat.spot.point(inset: -wall_thickness), @center])}
      stroke-width={14.0 * @unit}
    />
    <polyline class="stem" points={svg_points([seat.spot.point(), @center])}/>
    <Marker point={@center} unit={@unit * seat.share}>
      <circle
        class="halo"
        class.narrow={not has_space_for_halo(seat, desk.walls, @scale)}
        r={halo_radius}
      />
      <OutletFace radius={face_radius} is_in_floor={desk.review.is_in_floor(outlet.place)}/>
      <text>"{outlet.number}"</text>
    </Marker>
  </g>
}
