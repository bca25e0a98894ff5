.section { display: block; width: 100%; touch-action: none; user-select: none; cursor: crosshair }
.section.tool-select { cursor: default; touch-action: auto }

.paper { fill: var(--paper) }
.grid { stroke: var(--grid); stroke-width: 0.5 }
.grid.major { stroke-width: 1.2 }
.ruler { fill: var(--muted-foreground); font-size: 11px }
.ruler.across { text-anchor: middle }
.ruler.down { text-anchor: end }

.deposit { stroke: #2b2118; stroke-width: 1.2; stroke-linejoin: round }
.deposit.faded { opacity: 0.4 }
.halo, .chosen, .guide { fill: none; stroke-linejoin: round }
.halo { stroke: #fffaf0; stroke-width: 6 }
.chosen { stroke: #0b8f9e; stroke-width: 3 }
.chosen.fellow { stroke-dasharray: 7 5 }
.guide { stroke: #0b8f9e; stroke-width: 2; filter: drop-shadow(0 0 1px #fff) }

.circular, .pointed { stroke: #e5301f; stroke-width: 5; stroke-linecap: round }
.pointed { stroke: #ffd45e; stroke-width: 7 }
.circular .under { stroke: #fffaf0; stroke-width: 8 }
.pointed .under { stroke: #2b2118; stroke-width: 10 }

.label rect { fill: #fffaf0; stroke: #2b2118 }
.label text { fill: #2b2118; font-size: 13px; font-weight: 700; text-anchor: middle }
.section:not(:focus) .cross { display: none }
.section:focus:not(:focus-visible) { outline: none }

/* A small wall has larger numbers, so that they can still be read. labels.stet has this scale too. */
@container (max-width: 34rem) {
  .label { scale: 1.7; translate: var(--shift) }
}
