/* The drawing of the room. */
.blueprint {
  display: block;
  width: 100%;
  aspect-ratio: 4 / 3;
  touch-action: none;
  user-select: none;
}

.blueprint text {
  fill: var(--ink);
  font-size: 13px;
  font-variant-numeric: tabular-nums;
  text-anchor: middle;
  dominant-baseline: central;
}

.blueprint polyline { fill: none; }
.blueprint .fixture-name { fill: var(--faint-ink); font-size: 12px; font-style: italic; }

/* In the room, an outline in the floor's color clears whatever is behind a label. */
.blueprint text.indoors:not(.raised) {
  stroke: var(--floor);
  stroke-width: 5;
  stroke-linejoin: round;
  paint-order: stroke;
}

.grid-line { fill: none; stroke: var(--ink); opacity: 0.07; }
.walls { fill: none; stroke: var(--ink); }
.floor { fill: var(--floor); }

.symbol { fill: none; stroke: var(--faint-ink); stroke-width: 1.2; }
.symbol * { vector-effect: non-scaling-stroke; }
.symbol .opening { fill: var(--floor); stroke: none; }
.symbol .body { fill: var(--sheet); }
.symbol .glass { fill: color-mix(in srgb, #6fc3ff 45%, var(--sheet)); stroke: var(--ink); }
.symbol .pane { fill: var(--pane); stroke: var(--ink); }
.symbol-heater { stroke: var(--heat); }
.symbol .fins { stroke-dasharray: 1 1.5; vector-effect: none; }
.symbol .worktop { fill: color-mix(in srgb, var(--ink) 22%, var(--floor)); stroke: none; }
.symbol .leaf { stroke: var(--ink); stroke-width: 2.5; }
.symbol .dashed { stroke-dasharray: 4 4; }
.symbol .flame { fill: #f5a05a; stroke: none; }

.band.served { stroke: var(--good); }
.band.too-far { stroke: var(--bad); }
.band.exempt { stroke: #8496ad; }

.blueprint .barred-run { stroke: var(--barred); }
.blueprint .stripes { stroke: white; }
.blueprint .floor-run { stroke: var(--in-floor); }
.blueprint .barrier-glass { stroke: var(--pane); }
.blueprint .barrier-heater { stroke: var(--heat); }

.dimension { color: var(--faint-ink); }
.dimension.too-long { color: #ffa3a3; }
.dimension polyline { stroke: currentColor; vector-effect: non-scaling-stroke; }
.dimension circle { fill: currentColor; }

/* A wide outline in the sheet's color clears the line from behind the figure. */
.dimension text {
  fill: currentColor;
  font-weight: 600;
  stroke: var(--sheet);
  stroke-width: 9;
  stroke-linejoin: round;
  paint-order: stroke;
}

.dimension .raised { font-size: 11px; stroke: none; }

.stretch-letter rect { fill: var(--faint-ink); }
.stretch-letter text { fill: var(--sheet); font-size: 12px; font-weight: 700; }

.end-mark rect { fill: var(--sheet); stroke: var(--faint-ink); }
.end-mark text { font-size: 11px; font-weight: 700; }

.tape { fill: var(--gold); pointer-events: none; }
.tape .blade { stroke: var(--gold); }
.tape .graduations { stroke: #5b4300; stroke-width: 2; stroke-dasharray: 0.4 2.6; }
.tape text { fill: #2b2000; font-weight: 600; }

.grip { fill: transparent; stroke: transparent; }

.model-outlet { fill: var(--gold); stroke: var(--sheet); pointer-events: none; }
.model-outlet .stem { stroke: var(--gold); stroke-width: 2; vector-effect: non-scaling-stroke; }

.outlet { cursor: grab; outline: none; }
.outlet .stem { stroke: white; stroke-width: 3; vector-effect: non-scaling-stroke; }
.outlet .face { fill: white; stroke: var(--sheet); stroke-width: 1.5; }
.outlet .halo { fill: white; opacity: 0; transition: opacity 0.12s; }

/* In a narrow place, a halo would take the presses that are meant for the outlet across. */
.outlet .halo.narrow { pointer-events: none; }

.outlet:is(:hover, :focus-visible) .halo { opacity: 0.2; }
.outlet.chosen .halo { opacity: 0.4; }
.outlet text { fill: var(--sheet); font-weight: 700; }

.outlet .face.in-floor { fill: var(--in-floor); stroke: white; }
.outlet .in-floor + text { fill: white; }
.model-outlet .in-floor { fill: var(--in-floor); }

.ribbon { pointer-events: none; }
.ribbon .joint { fill: var(--sheet); stroke: var(--ink); stroke-width: 1.5; }
.ribbon .caption { text-anchor: start; }

.handle { fill: transparent; outline: none; cursor: move; vector-effect: non-scaling-stroke; }
.handle:hover { fill: color-mix(in srgb, var(--gold) 30%, transparent); }
.handle:is(.chosen, :focus-visible) { stroke: var(--gold); stroke-width: 2; }
.end-handle { fill: var(--gold); stroke: transparent; stroke-width: 8; cursor: grab; }

.outline-handle { outline: none; cursor: move; }
.outline-handle :is(rect, circle) { fill: var(--floor); stroke: var(--faint-ink); stroke-width: 1.5; }
.outline-handle:is(:hover, :focus) :is(rect, circle) { stroke: var(--gold); stroke-width: 2.5; }

/* The plan is laid out for these numbers, in drawing/scale.stet and state/screen.stet. */
@media (max-width: 600px) {
  .marker { scale: 1.6; }
}
