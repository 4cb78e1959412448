// The drafting symbols for fixtures. Sizes are in inches, with x along the wall and y into the
// room.
import ../drawing/scale { wall_thickness }
import ../rules/fixture { Kind }

// A heater has no depth, but is drawn this many pixels deep so that it shows beyond the red.
pub const heater_pixels = 19.0

pub view Symbol(kind: Kind, width: F64, unit: F64) {
  live depth = F64(kind.depth)

  <g class="symbol symbol-{kind.name}">
    match kind {
      :door => <Door width={width}/>
      :archway => {
        <Opening width={width}/>
        <path class="dashed" d="M0 0H{width}M0 {-wall_thickness}H{width}"/>
      }
      :window => {
        <rect class="glass" y={-wall_thickness} width={width} height={wall_thickness}/>
        <path d="M0 {-wall_thickness / 2.0}H{width}"/>
      }
      :glass => <rect class="pane" y={-wall_thickness} width={width} height={wall_thickness}/>
      :heater => {
        <rect class="body" width={width} height={heater_pixels * unit}/>
        <path
          class="fins"
          d="M0 {heater_pixels * unit / 2.0}H{width}"
          stroke-width={heater_pixels * unit}
        />
      }
      :fireplace => <Fireplace width={width} depth={@depth}/>
      :counter => <rect class="worktop" width={width} height={@depth}/>
      :sink => {
        <rect class="body" y="3" width={width} height="19" rx="2"/>
        <rect x="2.5" y="7" width={width - 5.0} height="12.5" rx="3"/>
        <circle cx={width / 2.0} cy="14" r="1.2"/>
        <path d="M{width / 2.0} 4.5v6"/>
      }
      :range => {
        <rect class="body" width={width} height={@depth}/>
        for burner in 0..4 {
          <circle
            cx={width * (0.28 + 0.44 * F64(burner % 2))}
            cy={7.5 + 11.0 * F64(burner / 2)}
            r={min(4.0, width / 6.0)}
          />
        }
      }
      :fridge => {
        <rect class="body" width={width} height={@depth}/>
        <path d="M0 {@depth - 4.0}H{width}M{width / 2.0} {@depth - 4.0}v4"/>
      }
    }
  </g>
}

view Opening(width: F64) {
  <rect class="opening" y={-wall_thickness - 0.4} width={width} height={wall_thickness + 0.8}/>
}

// A wide door is drawn as a pair.
view Door(width: F64) {
  live leaf = if width > 42.0 { min(width / 2.0, 36.0) } else { width }

  <Opening width={width}/>
  <path class="leaf" d="M0 0V{@leaf}"/>
  <path class="dashed" d="M0 {@leaf}A{@leaf} {@leaf} 0 0 0 {@leaf} 0"/>
  if @leaf < width {
    <path class="leaf" d="M{width} 0V{@leaf}"/>
    <path class="dashed" d="M{width} {@leaf}A{@leaf} {@leaf} 0 0 1 {width - @leaf} 0"/>
  }
}

view Fireplace(width: F64, depth: F64) {
  <rect class="body" width={width} height={depth}/>
  <path d="M{width * 0.18} {depth}L{width * 0.28} 3H{width * 0.72}L{width * 0.82} {depth}"/>
  <path class="flame" d="M{width / 2.0} 5.5c1 3 4 4 4 7a4 3.5 0 0 1 -8 0c0 -3 3 -4 4 -7z"/>
}
