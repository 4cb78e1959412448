// One stretch, unrolled into a straight line along which outlets can be slid.
import ../drawing/shading { shades }
import ../drawing/vector { whole }
import ../rules/finding { Finding }
import ../rules/length { in_marks }
import ../rules/measure { measures, pieces }
import ../rules/mounting { nearest_mount_along }
import ../rules/stretch { Stretch }
import ../state/desk
import ../state/practice

// `share` is how much of the available width the ruler takes, from 0 to 1.
pub view Ruler(finding: Finding, share: F64) {
  live stretch = finding.stretch()

  <div
    class="ruler"
    aria-hidden="true"
    style.width="{100.0 * share}%"
    on.pointerdown={press(event, finding)}
    on.pointermove={practice.drag_to(event, mount_under(event, finding))}
    on.pointerup={desk.end_drag(event)}
    on.pointercancel={desk.cancel_drag()}
  >
    if finding.marks is some((first, last)) {
      <div class="end-marks">
        <span class="end-mark">{first}</span><span class="end-mark">{last}</span>
      </div>
    }
    <Bar finding={finding}/>
    <Barriers finding={finding}/>
    <Runs finding={finding}/>
    <Figures finding={finding}/>
    if practice.is_comparing and not finding.is_exempt { <ModelLane finding={finding}/> }
    for offset in finding.corners {
      <div class="fold" style.left="{percent(offset, @stretch)}%"></div>
    }
    for outlet in finding.outlets {
      <div
        class="peg"
        class.in-floor={finding.is_in_floor(outlet.offset)}
        class.chosen={practice.chosen?.number == outlet.number}
        style.left="{percent(outlet.offset, @stretch)}%"
        on.pointerdown={practice.grab(event, outlet.number)}
      >
        "{outlet.number}"
      </div>
    }
  </div>
}

view Bar(finding: Finding) {
  live stretch = finding.stretch()

  <div class="bar" class.exempt={finding.is_exempt}>
    for gap in finding.gaps key gap.start {
      for piece in pieces(@stretch, @stretch.offset_of(gap.start), gap.length) {
        <div
          class="too-far"
          style.left="{percent(piece.offset, @stretch)}%"
          style.width="{percent(piece.length, @stretch)}%"
        ></div>
      }
    }
    <div class="foot-marks" style.background-size="{percent(12, @stretch)}% 35%"></div>
  </div>
}

// Glass and heaters go over the bar and the runs go under it, so they hide none of the red.
view Barriers(finding: Finding) {
  for barrier in finding.barriers {
    <div
      class="barrier barrier-{barrier.kind.name}"
      style.left="{percent(barrier.offset, finding.stretch())}%"
      style.width="{percent(barrier.length, finding.stretch())}%"
    ></div>
  }
}

view Runs(finding: Finding) {
  live inch = percent(1, finding.stretch())

  for index, shade in shades(finding) key index {
    <div
      class={if shade.takes_floor { "run floor-run" } else { "run barred-run" }}
      style.left="{shade.from * @inch}%"
      style.width="{(shade.to - shade.from) * @inch}%"
    ></div>
  }
}

view Figures(finding: Finding) {
  live stretch = finding.stretch()

  for index, measure in measures(finding) key index {
    for piece in pieces(@stretch, measure.offset, measure.length) {
      <div
        class="figure"
        class.too-long={measure.is_too_long(finding)}
        style.left="{percent(piece.offset, @stretch)}%"
        style.width="{percent(piece.length, @stretch)}%"
      >
        <span>{in_marks(piece.length)}</span>
      </div>
    }
  }
}

view ModelLane(finding: Finding) {
  <div class="model-lane">
    for offset in finding.model {
      <div
        class="model-peg"
        class.in-floor={finding.is_in_floor(offset)}
        style.left="{percent(offset, finding.stretch())}%"
      ></div>
    }
  </div>
}

fn percent(inches: Int, stretch: Stretch) -> F64 { F64(100 * inches) / F64(stretch.length) }

fn offset_under(event: PointerEvent, stretch: Stretch) -> Int {
  whole(event.x / event.width * F64(stretch.length)).clamp(0, stretch.length - 1)
}

fn mount_under(event: PointerEvent, finding: Finding) -> Int? {
  nearest_mount_along(finding.strip, offset_under(event, finding.stretch()))
}

fn press(event: PointerEvent, finding: Finding) {
  if desk.can_begin_drag(event) {
    practice.press_ruler(event, finding, offset_under(event, finding.stretch()))
  }
}
