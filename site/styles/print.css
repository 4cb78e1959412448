/* On paper the plan is a line drawing, and the rulers make a worksheet or an answer key. */
@media print {
  :root { color-scheme: light; }
  .app { print-color-adjust: exact; }
  .workspace { grid-template-columns: minmax(0, 1fr); }
  .app :is(.tools, [role="tablist"], .board-bar, .tape, button) { display: none; }
  .stretch, .score { break-inside: avoid; }

  .board {
    --sheet: white;
    --floor: #f1f5fa;
    --ink: #0f2c4f;
    --faint-ink: #44597a;
    position: static;
  }

  .dimension.too-long { color: #c22730; }
  .outlet .face { fill: var(--ink); }
  .outlet .stem { stroke: var(--ink); }
}
