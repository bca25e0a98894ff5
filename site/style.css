@import "stet/look";

@palette { color: #1f6f78; gray: warm }

:root {
  --font-size: 14px;
  --font-heading: "Iowan Old Style", "Palatino Linotype", Palatino, Georgia, serif;
  --radius: 7px;

  --desk: light-dark(#f1eadc, #171411);
  --sheet: light-dark(#fffdf8, #221e1a);
  --paper: light-dark(#f8f6ec, #2a2723);
  --grid: light-dark(#c5d8d3, #3e4542);
  --ink: light-dark(#2b2118, #e9dfd0);
  --trouble: light-dark(#c22a1c, #ff8575);
  --trouble-wash: light-dark(#fdece7, #3a211d);
  --query: light-dark(#b7791f, #f0bd5e);
  --query-wash: light-dark(#fdf5e1, #352b17);
  --chosen: light-dark(#12808c, #5fd0dc);
  --chosen-wash: light-dark(#e0f2f2, #17343a);
}

html, body { background: var(--desk) }

.page { max-width: max(80rem, 170vh); margin-inline: auto; padding: 0 1rem 2rem }

.sheet {
  min-width: 0;
  padding: 0.75rem;
  border: 1px solid var(--border);
  border-radius: 10px;
  background: var(--sheet);
}

.sheet h2 { margin: 0; font-family: var(--font-heading); font-size: 1.1rem }

.desk { display: grid; grid-template-columns: minmax(0, 1fr) clamp(21rem, 30vw, 34rem); gap: 0.75rem }
.column { display: flex; flex-direction: column; gap: 0.75rem }
.column > :last-child { flex: 1 }
.wall-sheet { display: grid; grid-template-columns: minmax(0, 1fr); gap: 0.35rem }

.wall-frame > div { container-type: inline-size }

@media screen {
  .wall-frame.magnified { max-height: 70vh; overflow: auto }
  .wall-frame.magnified > div { width: max(200%, 56rem) }
}

.sequence-sheet { display: flex; flex-direction: column; gap: 0.25rem; min-height: max(35rem, 64vh) }
.sequence-sheet > header { display: flex; flex-wrap: wrap; align-items: baseline; justify-content: space-between; gap: 0 0.75rem }
.sequence-sheet > header p { margin: 0; font-size: 0.85rem }
.diagram-frame { position: relative; flex: 1; min-height: 26rem }
.diagram-frame > * { position: absolute; inset: 0 }

/* A line of evidence, with its buttons at the end. */
.evidence { display: flex; align-items: center; justify-content: space-between; gap: 0.5rem; padding-block: 0.15rem }
.evidence > button { flex: none }
.buttons { display: inline-flex; flex: none; gap: 0.25rem }

.inspector { display: grid; grid-template-columns: minmax(0, 1fr); align-content: start; gap: 0.7rem; outline: none }
.inspector > header { display: flex; align-items: center; gap: 0.35rem }
.inspector > header h2 { flex: 1; min-width: 0; overflow-wrap: anywhere }
.inspector ol { display: grid; gap: 0.3rem; margin: 0; padding-inline-start: 1.25rem }

.facts { display: grid; gap: 0.2rem; margin: 0 }
.facts > div { display: grid; grid-template-columns: 7rem minmax(0, 1fr); gap: 0.5rem }
.facts dt { color: var(--muted-foreground); font-weight: 400 }
.facts dd { margin: 0; overflow-wrap: anywhere }

.ledgers { min-height: 12rem; padding-top: 0.25rem }
.ledgers [role="tabpanel"] { padding-top: 0.6rem }
.ledger { max-height: 32rem; --row-background: var(--sheet) }
.ledger .buttons { width: 100%; justify-content: end }

/* On paper or a narrow screen, the sequence comes straight after the wall. */
@media print, (max-width: 58rem) {
  .page { padding-inline: 0.5rem }
  .desk { grid-template-columns: minmax(0, 1fr) }
  .column { display: contents }
  .ledgers { order: 1 }
  .evidence { flex-wrap: wrap }
}

@media print {
  html, body { background: none }
  .sequence-sheet { min-height: 38rem; break-inside: avoid }
  .inspector, .buttons, .evidence > button, .diagram-frame button { display: none }
  .ledger { max-height: none }

  /* The zoom is an inline style, and would crop the diagram. */
  .diagram-frame .zoomable-picture { translate: none !important; scale: none !important; transition: none !important }
}
