.description { display: grid; grid-template-columns: 5.5rem minmax(0, 1fr) auto; gap: 0.4rem 0.5rem }
.description label { gap: 0.1rem; font-size: 0.85rem }
.description :is(input:not([type="checkbox"]), select) { min-width: 0; width: 100% }
.description label:nth-of-type(2) { grid-column: span 2 }
.description label.tick { align-self: end; align-items: center; gap: 0.35rem; padding-block: 0.5rem }
.description label.whole-row { grid-column: 1 / -1; justify-self: start; padding-block: 0.15rem }

.statement { display: flex; flex-direction: row; align-items: center; gap: 0.35rem; max-width: none }
.statement span { white-space: nowrap }
.statement select { width: auto; min-width: 0 }
.statement select:last-of-type { flex: 1; width: 0 }

.links { margin: 0; padding: 0 }
