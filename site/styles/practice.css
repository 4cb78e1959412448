/* The score, and the list of unrolled stretches. */
.score { display: grid; gap: 0.6rem; padding: 1rem 1.1rem; }
.score h2 { margin: 0; font-size: 1.15rem; }
.score .row { --gap: 0.5rem; }

.score.passing {
  border-color: var(--good);
  background: color-mix(in srgb, var(--good) 12%, var(--card));
}

.rules { display: grid; grid-template-columns: auto 1fr; gap: 0.15rem 0.75rem; margin: 0; }
.rules dt, .rules dd { margin: 0; font-size: 0.82rem; }
.rules dt { color: var(--foreground); font-weight: 600; }
.rules dd { color: var(--muted-foreground); }

.tally {
  display: grid;
  grid-template-columns: repeat(3, auto);
  align-items: end;
  justify-content: space-between;
  gap: 0.5rem;
  max-width: 28rem;
  margin: 0;
}

.tally .wide { grid-column: span 2; }
.tally dt { display: flex; align-items: center; gap: 0.4rem; font-size: 0.8rem; }
.tally dd { margin: 0; font-size: 1.6rem; font-weight: 700; line-height: 1.2; }

.unrolled header { display: flex; align-items: center; gap: 0 0.6rem; }
.unrolled > header { flex-wrap: wrap; justify-content: space-between; margin-bottom: 0.5rem; }
.unrolled h2 { margin: 0; font-size: 1rem; }
.unrolled > ol, .legend { margin: 0; padding: 0; list-style: none; }

.scales { margin: 0 0 0.4rem; color: var(--muted-foreground); font-size: 0.78rem; }

.legend { display: flex; flex-wrap: wrap; gap: 0 0.8rem; color: var(--muted-foreground); font-size: 0.78rem; }
.legend li { display: flex; align-items: center; gap: 0.35rem; margin: 0; }
.legend .fold { height: 0.9rem; }
.swatch { width: 1.1rem; height: 0.65rem; border-radius: 2px; }

.stretch { margin: 0; padding: 0.3rem 0; border-top: 1px solid var(--border); }
.stretch h3 { margin: 0; font-size: 0.9rem; white-space: nowrap; }
.stretch .extent { flex: 1; margin: 0; color: var(--muted-foreground); font-size: 0.8rem; }

.ruler { position: relative; height: 44px; cursor: copy; touch-action: pan-y; user-select: none; }
.ruler div { position: absolute; }

.ruler:has(.end-marks) { margin-top: 15px; }
.end-marks { inset: -15px 0 auto; display: flex; justify-content: space-between; pointer-events: none; }

.end-marks .end-mark {
  padding: 0 0.2rem;
  border: 1px solid var(--muted-foreground);
  border-radius: 4px;
  font-size: 0.68rem;
  font-weight: 700;
  line-height: 13px;
}

.bar, .swatch { background: var(--good); }
.bar { inset: 6px 0 auto; height: 16px; overflow: hidden; border-radius: 3px; }
.bar.exempt { background: #a9b6c7; }
.bar div { height: 100%; }

/* The stripes tell red from green for someone who can't see the difference. */
.unrolled .too-far {
  background: repeating-linear-gradient(135deg, var(--bad) 0 5px, #dc3d43 5px 8px);
}

.ruler .barrier { top: 0; height: 5px; }
.ruler .run { top: 23px; height: 5px; }
.unrolled .barrier-glass { background: var(--pane); }
.unrolled .barred-run { background: var(--barred); }

.unrolled .barrier-heater {
  background: repeating-linear-gradient(90deg, var(--heat) 0 3px, #7a4311 3px 4px);
}

.unrolled .floor-run {
  background: repeating-linear-gradient(90deg, var(--in-floor) 0 5px, white 5px 6px);
}

.foot-marks {
  width: 100%;
  background: linear-gradient(to left, rgb(0 0 0 / 0.45) 1px, transparent 1px) left bottom repeat-x;
}

.fold { border-left: 2px dotted var(--foreground); }
.ruler .fold { top: 1px; height: 26px; margin-left: -1px; }

.figure {
  top: 30px;
  height: 12px;
  container-type: inline-size;
  border-inline: 1px solid;
  background: linear-gradient(currentColor 0 0) center / 100% 1px no-repeat;
  color: var(--muted-foreground);
  font-size: 0.72rem;
  font-weight: 600;
  line-height: 12px;
  text-align: center;
}

.figure.too-long { color: light-dark(#c22730, #ff9b9b); }
.figure span { padding: 0 0.2rem; background: var(--background); }

@container (width < 26px) {
  .figure span { visibility: hidden; }
}

.peg {
  top: 2px;
  width: 24px;
  margin-left: -12px;
  border-radius: 50%;
  background: light-dark(var(--sheet), white);
  box-shadow: 0 0 0 2px var(--background);
  color: light-dark(white, var(--sheet));
  cursor: grab;
  font-size: 0.75rem;
  font-weight: 700;
  line-height: 24px;
  text-align: center;
}

.peg.in-floor { border-radius: 4px; background: var(--in-floor); color: white; }
.peg.chosen { box-shadow: 0 0 0 2px var(--background), 0 0 0 5px var(--primary); }

.ruler:has(.model-lane) { height: 64px; }
.model-lane { inset: 51px 0 auto; height: 4px; border-radius: 2px; background: var(--gold); }
.model-lane .model-peg { margin: -4px 0 0 -6px; }

.model-peg {
  width: 12px;
  height: 12px;
  border: 1px solid #7a5800;
  background: var(--gold);
  rotate: 45deg;
}

.model-peg.in-floor { background: var(--in-floor); box-shadow: inset 0 0 0 2px var(--gold); }

.advice {
  margin: 0.3rem 0 0.5rem;
  padding: 0.45rem 0.7rem;
  border-radius: 0.4rem;
  background: color-mix(in srgb, var(--tint, #8496ad) 12%, transparent);
  font-size: 0.82rem;
}

.advice p { margin: 0.15rem 0; }
.advice-best { --tint: var(--good); }
.advice-wasteful, .advice-costly { --tint: #f0a800; }
.advice-failing { --tint: var(--bad); }

/* A finger needs a larger target. */
@media (pointer: coarse) {
  .peg::before { content: ""; position: absolute; inset: -10px; }
}

@media (max-width: 600px) {
  .stretch header { flex-wrap: wrap; }
  .stretch h3 { flex: 1; }
  .stretch .extent { flex-basis: 100%; order: 1; margin-bottom: 0.2rem; }
}
