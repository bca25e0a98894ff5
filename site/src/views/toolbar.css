.toolbar { display: flex; flex-wrap: wrap; align-items: center; gap: 0.5rem 0.75rem }
.toolbar input { width: 6rem }
.magnifier { margin-inline-start: auto }
.hint { margin: 0; color: var(--muted-foreground); font-size: 0.9rem }

.palette-row { display: flex; flex-wrap: wrap; align-items: center; gap: 0.35rem }

.swatch { position: relative; display: grid; place-items: center; min-width: 30px; width: auto; height: 30px; padding: 0 2px; border-radius: 6px }
.swatch svg { position: absolute; inset: 0; width: 100%; height: 100%; border-radius: inherit }
.swatch[aria-pressed="true"] { outline: 2.5px solid var(--chosen); outline-offset: 1.5px }

.swatch span {
  position: relative;
  padding: 0 4px;
  border-radius: 8px;
  background: #fffaf0;
  color: #2b2118;
  font-size: 11px;
  font-weight: 700;
  line-height: 15px;
}

@media (max-width: 40rem) {
  .tool-name { position: absolute; width: 1px; height: 1px; overflow: hidden; clip-path: inset(50%) }
}

@media print {
  .toolbar, .hint, .palette-row { display: none }
}
