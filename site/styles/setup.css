/* The instructor's forms. */
.step { display: grid; gap: 0.75rem; padding: 1rem 1.1rem; }
.step header { display: flex; align-items: center; justify-content: space-between; gap: 0.5rem; }
.step h2 { margin: 0; font-size: 1rem; }
.step p { margin: 0; font-size: 0.82rem; }
.step .row { --gap: 0.4rem; }

.fields { display: grid; grid-template-columns: repeat(2, minmax(0, 1fr)); gap: 0.6rem 0.75rem; }
.fields input { width: 100%; min-width: 2.2rem; }
.unit { overflow: hidden; font-size: 0.8rem; font-weight: 400; white-space: nowrap; flex: none; }

.inspector { display: grid; gap: 0.5rem; padding-top: 0.75rem; border-top: 1px solid var(--border); }

@media (max-width: 440px) {
  .fields { grid-template-columns: minmax(0, 1fr); }
}
