// The measurements that are drawn on the plan.
import ../drawing/arranging { Label, LabelKind }
import ../drawing/lanes { Lanes }
import ../drawing/scale { Scale, wall_thickness }
import ../drawing/seats { narrow_reading_inset }
import ../drawing/trace { path_along, spot_at, text_degrees }
import ../drawing/vector { svg_points }
import ../rules/finding { Finding }
import ../rules/length { in_marks }
import ../rules/measure { Measure, measures, way_to_outlet }
import ../rules/naming { outlet_name }
import ../rules/outline { Wall }
import ./blueprint { AtLabel, LabelBox, Marker }

// The lines that follow a stretch around its corners, from one outlet to the next.
pub view DimensionLines(finding: Finding, lanes: Lanes, unit: F64) {
  for index, measure in measures(finding) key index {
    start = finding.stretch().place_at(measure.offset)
    <g class="dimension" class.too-long={measure.is_too_long(finding)}>
      for at, line in lanes.lines(start, measure.length) key at {
        <polyline points={svg_points(line)}/>
      }
      for at, dot in lanes.dots(start, measure.length) key at {
        <circle cx={dot.x} cy={dot.y} r={2.5 * unit}/>
      }
    </g>
  }
}

// The dimensions' figures, and the stretches' letters and marks.
pub view StretchLabels(labels: [Label], unit: F64) {
  for index, label in labels key index {
    match label.kind {
      :figure | :raised => <Figure label={label} unit={unit}/>
      :letter => <Letter label={label} unit={unit}/>
      :mark => <EndMark label={label} unit={unit}/>
      :name | :wall_length => {}
    }
  }
}

view Figure(label: Label, unit: F64) {
  <g class="dimension" class.too-long={label.is_too_long}>
    <AtLabel label={label} unit={unit}>
      <text class.raised={label.kind == :raised} class.indoors={label.seat.inset > 0.0}>
        {label.text}
      </text>
    </AtLabel>
  </g>
}

view Letter(label: Label, unit: F64) {
  <g class="stretch-letter">
    <AtLabel label={label} unit={unit}>
      <LabelBox label={label}/>
      <text>{label.text}</text>
    </AtLabel>
  </g>
}

view EndMark(label: Label, unit: F64) {
  <g class="end-mark" data-mark={label.text}>
    <AtLabel label={label} unit={unit}>
      <LabelBox label={label}/>
      <text>{label.text}</text>
    </AtLabel>
  </g>
}

// A tape measure from a place on the wall to its nearest outlet.
pub view Tape(finding: Finding, place: Int, walls: [Wall], scale: Scale) {
  live way = way_to_outlet(finding, finding.stretch().offset_of(place))
  live reading = tape_reading(finding, @way)
  live width = LabelKind.figure.text_width(@reading) + 12.0
  live spot = spot_at(walls, place)
  live usual_inset = max(84.0, @width / 2.0 + 15.0) * scale.unit
  live narrow_inset = narrow_reading_inset(@spot, @usual_inset, walls, scale)

  <g class="tape">
    if @way is some(way) {
      points = path_along(
        walls,
        finding.stretch().place_at(way.offset),
        way.length,
        inset: -wall_thickness / 2.0,
      )
      <polyline class="blade" points={svg_points(points)} stroke-width={wall_thickness}/>
      <polyline class="graduations" points={svg_points(points)}/>
    }
    <Marker point={@spot.point()} unit={scale.unit}><circle r="5"/></Marker>
    <Marker
      point={@spot.point(inset: @narrow_inset else @usual_inset)}
      unit={scale.unit}
      turn={if @narrow_inset is none { 0.0 } else { text_degrees(@spot.wall) }}
    >
      <rect x={-@width / 2.0} y="-12" width={@width} height="24" rx="12"/>
      <text>{@reading}</text>
    </Marker>
  </g>
}

fn tape_reading(finding: Finding, way: Measure?) -> Text {
  if way is some(found) and (found.from else found.to) is some(number) {
    verdict = if found.is_too_long(finding) { ", too far" } else { "" }
    return "{in_marks(found.length)} to {outlet_name(finding, number)}{verdict}"
  }

  if finding.is_exempt { "No outlet needed" } else { "No outlet on {finding.letter} yet" }
}
