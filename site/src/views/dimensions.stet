// The measurements that are drawn on the plan.
import ../drawing/scale { Scale, label_inset, wall_thickness }
import ../drawing/seats { narrow_reading_inset }
import ../drawing/trace {
  Spot, degrees, end_spots, inward, label_spot, path_along, spot_at, text_degrees,
}
import ../drawing/vector { Vector, svg_points }
import ../rules/length { in_marks }
import ../rules/measure { Measure, measures, way_to_outlet }
import ../rules/outline { Wall }
import ../rules/review { Finding }
import ../state/screen { largest_enlargement }
import ./blueprint { Marker, WallLabel }

// A stretch's letter, and the dimension lines that run around the outside of its corners.
pub view Dimensions(finding: Finding, walls: [Wall], unit: F64) {
  for index, measure in measures(finding) key index {
    <Dimension finding={finding} measure={measure} walls={walls} unit={unit}/>
  }
  <Letters finding={finding} walls={walls} unit={unit}/>
}

view Letters(finding: Finding, walls: [Wall], unit: F64) {
  live stretch = finding.stretch
  live inset = label_inset(unit) - 26.0 * unit
  live middle = label_spot(walls, @stretch.start, @stretch.length)
  live spots = end_spots(walls, @stretch.start, @stretch.length, 12.0 * unit, 38.0 * unit)
  live ends = [@spots.0, @spots.1].map(spot => spot.point(inset: @inset))

  if finding.marks is some((first, last)) {
    <EndMark mark={first} spot={@spots.0} unit={unit}/>
    <EndMark mark={last} spot={@spots.1} unit={unit}/>
  }

  // The marks have the letter in them, so it gives way where they'd touch.
  if finding.marks is none
      or @ends.all(end => end.distance_to(@middle.point(inset: @inset)) > 34.0 * unit) {
    <InLetterLane spot={@middle} unit={unit}>
      <g class="stretch-letter">
        <rect x="-9" y="-9" width="18" height="18" rx="4"/>
        <text>{finding.letter}</text>
      </g>
    </InLetterLane>
  }
}

// Part of the way out is inside the marker, so an enlarged letter leaves space for a raised figure.
view InLetterLane(spot: Spot, unit: F64, children: view()) {
  live shift = inward(spot.wall).times(-9.0)

  <Marker point={spot.point(inset: label_inset(unit) - 17.0 * unit)} unit={unit}>
    <g transform="translate({@shift.x} {@shift.y})">children()</g>
  </Marker>
}

view EndMark(mark: Str, spot: Spot, unit: F64) {
  live width = 8.0 * F64(mark.size) + 6.0

  <g class="end-mark" data-mark={mark}>
    <InLetterLane spot={spot} unit={unit}>
      <rect x={-@width / 2.0} y="-8" width={@width} height="16" rx="4"/>
      <text>{mark}</text>
    </InLetterLane>
  </g>
}

view Dimension(finding: Finding, measure: Measure, walls: [Wall], unit: F64) {
  live start = finding.stretch.place_at(measure.offset)
  live points = path_along(walls, @start, measure.length, inset: label_inset(unit))
  live dots = [@points[0], @points[@points.size - 1]]
  live label = in_marks(measure.length)
  live width = 7.0 * F64(@label.size)
  live spot = label_spot(walls, @start, measure.length)
  live is_between_dots = @dots.all(
    dot => dot.distance_to(@spot.point(inset: label_inset(unit))) / unit
      > largest_enlargement * @width / 2.0 + 4.0
  )

  <g class="dimension" class.too-long={measure.is_too_long(finding)}>
    <polyline points={svg_points(@points)}/>
    if @is_between_dots {
      <WallLabel spot={@spot} unit={unit}>{@label}</WallLabel>
    } else if F64(measure.length) / unit > @width {
      <RaisedFigure label={@label} spot={@spot} unit={unit}/>
    }
    for index, dot in @dots key index { <circle cx={dot.x} cy={dot.y} r={2.5 * unit}/> }
  </g>
}

// A figure that wouldn't fit between its dots stands just outside them.
view RaisedFigure(label: Str, spot: Spot, unit: F64) {
  live turn = text_degrees(spot.wall)
  live is_turned_over = (@turn - degrees(spot.wall)).abs() > 90.0

  <Marker point={spot.point(inset: label_inset(unit) - 3.0 * unit)} unit={unit} turn={@turn}>
    <text class="raised" y={if @is_turned_over { 5.0 } else { -5.0 }}>
      {label}
    </text>
  </Marker>
}

// A tape measure from a place on the wall to its nearest outlet.
pub view Tape(finding: Finding, place: Int, walls: [Wall], scale: Scale) {
  live way = way_to_outlet(finding, finding.stretch.offset_of(place))
  live reading = tape_reading(finding, @way)
  live width = 7.0 * F64(@reading.size) + 12.0
  live spot = spot_at(walls, place)
  live usual_inset = max(84.0, @width / 2.0 + 15.0) * scale.unit
  live narrow_inset = narrow_reading_inset(@spot, @usual_inset, walls, scale)

  <g class="tape">
    if @way is some(way) {
      points = path_along(
        walls,
        finding.stretch.place_at(way.offset),
        way.length,
        inset: -wall_thickness / 2.0,
      )
      <polyline class="blade" points={svg_points(points)} stroke-width={wall_thickness}/>
      <polyline class="graduations" points={svg_points(points)}/>
    }
    <Marker point={@spot.point()} unit={scale.unit}><circle r="5"/></Marker>
    <Marker
      point={@spot.point(inset: @narrow_inset else @usual_inset)}
      unit={scale.unit}
      turn={if @narrow_inset is none { 0.0 } else { text_degrees(@spot.wall) }}
    >
      <rect x={-@width / 2.0} y="-12" width={@width} height="24" rx="12"/>
      <text>{@reading}</text>
    </Marker>
  </g>
}

fn tape_reading(finding: Finding, way: Measure?) -> Text {
  if way is some(found) and (found.from else found.to) is some(number) {
    verdict = if found.is_too_long(finding) { ", too far" } else { "" }
    return "{in_marks(found.length)} to {finding.outlet_name(number)}{verdict}"
  }

  if finding.is_exempt { "No outlet needed" } else { "No outlet on {finding.letter} yet" }
}
