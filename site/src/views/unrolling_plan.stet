// Shows the stretches coming off the walls and straightening into rows, all at one scale.
import ../drawing/arranging { Label }
import ../drawing/frame { Frame }
import ../drawing/ribbon { Ribbon }
import ../drawing/scale { red_depth }
import ../drawing/shading { shades }
import ../drawing/vector { Vector, svg_points }
import ../rules/finding { Finding }
import ../rules/length { in_words }
import ../rules/measure { pieces }
import ../rules/naming { name_of }
import ../state/desk
import ./blueprint { Blueprint, Marker, OutletFace, RoomDrawing, RunLine }

pub view UnrollingPlan(frame: Frame, labels: [Label], progress: F64) {
  live eased = progress * progress * (3.0 - 2.0 * progress)
  live longest = desk.review.stretches.map(stretch => stretch.length).max() else 1
  live scale = 0.86 * frame.width / F64(@longest)

  <Blueprint frame={frame} aria-label="The stretches, laid out in rows">
    <g opacity={1.0 - @eased}>
      <RoomDrawing room={desk.room} labels={labels} unit={frame.unit()}/>
    </g>
    for index, finding in desk.review.findings {
      row = row_start(frame, index, desk.review.findings.size)
      ribbon = Ribbon(desk.walls, finding.stretch(), row, @scale, @eased)
      <PeeledStretch finding={finding} ribbon={ribbon} unit={frame.unit()} progress={@eased}/>
    }
  </Blueprint>
}

fn row_start(frame: Frame, index: Int, count: Int) -> Vector {
  down = F64(index + 1) / (F64(count) + 0.7)
  Vector { x: frame.left + 0.07 * frame.width, y: frame.top + down * frame.height() }
}

view PeeledStretch(finding: Finding, ribbon: Ribbon, unit: F64, progress: F64) {
  live stretch = finding.stretch()

  <g class="ribbon">
    <polyline
      class={if finding.is_exempt { "band exempt" } else { "band served" }}
      points={svg_points(ribbon.path(0, @stretch.length))}
      stroke-width={7.0 * unit}
    />
    for gap in finding.gaps key gap.start {
      for piece in pieces(@stretch, @stretch.offset_of(gap.start), gap.length) {
        <polyline
          class="band too-far"
          points={svg_points(ribbon.path(piece.offset, piece.length))}
          stroke-width={red_depth * unit}
        />
      }
    }
    <g transform="translate(0 {-9.0 * unit})" opacity={progress * progress}>
      for barrier in finding.barriers {
        <polyline
          class="barrier barrier-{barrier.kind.name}"
          points={svg_points(ribbon.path(barrier.offset, barrier.length))}
          stroke-width={5.0 * unit}
          stroke-dasharray={if barrier.kind == :heater { 2.5 * unit } else { 0.0 }}
        />
      }
    </g>
    <g transform="translate(0 {9.0 * unit})" opacity={progress * progress}>
      for index, shade in shades(finding) key index {
        <RunLine
          points={svg_points(ribbon.path_between(shade.from, shade.to))}
          takes_floor={shade.takes_floor}
          width={5.0 * unit}
        />
      }
    </g>
    for offset in finding.corners {
      <Marker point={ribbon.point_at(F64(offset))} unit={unit}>
        <circle class="joint" r="3.5"/>
      </Marker>
    }
    for outlet in finding.outlets {
      <Marker point={ribbon.point_at(F64(outlet.offset))} unit={unit}>
        <g class="outlet">
          <OutletFace radius={10.0} is_in_floor={finding.is_in_floor(outlet.offset)}/>
          <text>"{outlet.number}"</text>
        </g>
      </Marker>
    }
    <Marker point={ribbon.point_at(0.0)} unit={unit}>
      <text class="caption" y="-20" opacity={progress * progress}>
        "{name_of(finding)}, {in_words(@stretch.length)}"
      </text>
    </Marker>
  </g>
}
