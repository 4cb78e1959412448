// The dialog in which an instructor draws a new room, a corner at a time.
import storage
import widgets/dialog
import ../drawing/frame { whole_sheet }
import ../drawing/vector { Vector, arrow_direction, svg_points, whole }
import ../rules/length { in_marks }
import ../rules/outline { Corner, Outline, flaw_in_path, length_between, sheet_height, sheet_width }
import ../state/double_click
import ./blueprint { Blueprint, Marker }

const unit = whole_sheet.unit()
const foot = 12

// This outlasts Escape and a reload, since Undo can't bring back a room that's only half drawn.
live drawing = storage.slot("drawing", List<Corner>(), area: :tab)

pub view Sketch(on.finish: Outline, on.close) {
  live corners = @drawing.value
  var pen = Corner { x: 10 * foot, y: 8 * foot }
  var refusal: Text? = none

  fn place_corner() {
    // A double click places one corner.
    if @corners.last() == @pen { return }
    if @corners.first() == @pen { return finish() }
    @refusal = flaw_in_path(@corners + [@pen]).map(flaw => "{flaw}")
    if @refusal is none { @drawing.set(@corners + [@pen]) }
  }

  fn take_back() {
    @refusal = none
    _ = @drawing.change(it => it.pop())
  }

  fn finish() {
    outline = Outline.drawn(@corners) catch flaw {
      @refusal = "{flaw}"
      return
    }

    @drawing.set([])
    on.finish(outline)
  }

  fn give_up() {
    @drawing.set([])
    on.close()
  }

  fn press(event: KeyEvent) {
    match event.key {
      "Enter" | " " => if not event.repeat { place_corner() }
      "Backspace" => take_back()
      else => @pen =
        snapped(Vector.to(@pen).plus((arrow_direction(event.key) else return).times(F64(foot))))
    }

    event.prevent_default()
  }

  <dialog.AlertDialog class="sketch dark" aria-label="Draw a room" on.close={on.close()}>
    <Blueprint
      frame={whole_sheet}
      aria-label="Drawing sheet. The arrows move the pen, and Enter places a corner."
      tabindex="0"
      on.pointermove={@pen = snapped(whole_sheet.point_under(event))}
      on.pointerup={
        @pen = snapped(whole_sheet.point_under(event))
        if event.button == 0 and not double_click.began_on_button(event) { place_corner() }
      }
      on.keydown={press(event)}
    >
      <Strokes corners={@corners} pen={@pen}/>
    </Blueprint>
    <div class="board-bar">
      <p role="status" class.refusal={@refusal is not none}>
        {@refusal else prompt(@corners.size)}
      </p>
      <button disabled={@corners.is_empty()} on.click={take_back()}>"Take back"</button>
      <button on.click={give_up()}>"Cancel"</button>
      <button disabled={@corners.size < 3} on.click={finish()}>"Close the room"</button>
    </div>
  </dialog.AlertDialog>
}

table prompt(corner_count: Int) -> Str {
  0     => "Click where the first corner goes. Each square is a foot."
  1..=2 => "Click the next corner."
  else  => "Click the next corner, or the first to finish."
}

fn snapped(point: Vector) -> Corner {
  Corner {
    x: whole(point.x, step: foot).clamp(0, sheet_width),
    y: whole(point.y, step: foot).clamp(0, sheet_height),
  }
}

view Strokes(corners: [Corner], pen: Corner) {
  live path = corners + [pen]

  <rect class="sheet-edge" width={sheet_width} height={sheet_height}/>
  <polyline class="next-wall" points={svg_points(@path.map(corner => Vector.to(corner)))}/>
  <polyline class="drawn-walls" points={svg_points(corners.map(corner => Vector.to(corner)))}/>
  for index, corner in corners key index {
    next = @path[index + 1]
    if next != corner {
      <Marker point={Vector.to(corner).plus(Vector.to(next)).times(0.5)} unit={unit}>
        <g class="dimension"><text>{in_marks(length_between(corner, next))}</text></g>
      </Marker>
    }
  }
  if corners.first() is some(first) {
    <circle class="first-corner" cx={first.x} cy={first.y} r="6"/>
  }
  <circle class="pen" cx={pen.x} cy={pen.y} r="3.5"/>
}
