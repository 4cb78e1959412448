/* The instructor's forms. */
.step { display: grid; gap: 0.75rem; padding: 1rem 1.1rem; }
.step h2 { margin: 0; font-size: 1rem; }
.step p { margin: 0; font-size: 0.82rem; }
.step .row { --gap: 0.4rem; }

.step header {
  display: flex;
  align-items: center;
  justify-content: space-between;
  gap: 0.5rem;
  margin: 0;
}

.fields { display: grid; grid-template-columns: repeat(2, minmax(0, 1fr)); gap: 0.6rem 0.75rem; }
.fields input { width: 100%; min-width: 2.2rem; }
.unit { overflow: hidden; font-size: 0.8rem; font-weight: 400; white-space: nowrap; flex: none; }

.inspector { display: grid; gap: 0.5rem; padding-top: 0.75rem; border-top: 1px solid var(--border); }

.handout input { flex: 1 1 8rem; width: 0; color: var(--muted-foreground); }

.sketch {
  width: min(96vw, (94dvh - 4.5rem) * 4 / 3);
  max-width: none;
  max-height: 98dvh;
  gap: 0;
  padding: 0;
  background: var(--sheet);
}

.sketch > * { margin: 0; }
.sketch .blueprint { outline: none; cursor: crosshair; }
.sheet-edge { fill: rgb(255 255 255 / 0.05); stroke: var(--faint-ink); stroke-width: 0.4; }
.drawn-walls { stroke: var(--ink); stroke-width: 4; }
.next-wall { stroke: var(--gold); stroke-width: 1.5; stroke-dasharray: 4 3; }
.first-corner { fill: var(--sheet); stroke: var(--gold); stroke-width: 1.5; }
.pen { fill: var(--gold); }

@media (max-width: 440px) {
  .fields { grid-template-columns: minmax(0, 1fr); }
}
