.diagram { display: block }

.left-out { display: flex; align-items: baseline; justify-content: space-between; gap: 0.75rem }
.left-out p { margin: 0 }
.left-out button { flex: none }
.left-out-warning { margin: 0; color: var(--trouble); font-weight: 600 }

@media print {
  .left-out button { display: none }
}

.line { fill: none; stroke: var(--ink); stroke-width: 1.5 }
.line.on-chain { stroke: var(--chosen); stroke-width: 2.5 }
.faded { opacity: 0.4 }

.box { cursor: pointer; transition: opacity 0.15s }
.frame { fill: var(--sheet); stroke: color-mix(in srgb, var(--ink) 45%, transparent) }
.box:hover .frame { stroke: var(--chosen) }
.box.chosen .frame { fill: var(--chosen-wash); stroke: var(--chosen); stroke-width: 2 }
.box.circular .frame { fill: var(--trouble-wash); stroke: var(--trouble); stroke-dasharray: 5 3 }

.name { fill: var(--ink); font-size: 12.5px; font-weight: 600 }
.dates { fill: var(--muted-foreground); font-size: 12px }
.dates.trouble, .circular .name { fill: var(--trouble); font-weight: 600 }
.equals { fill: var(--ink); font-size: 14px; text-anchor: middle }

.arrow { fill: none; stroke: var(--trouble); stroke-width: 1.6; stroke-linejoin: round }
.arrow.equated { stroke: var(--ink); stroke-dasharray: 2 2 }

.shape { stroke: #2b2118 }

.tag text {
  fill: #2b2118;
  stroke: #fffaf0;
  stroke-width: 4;
  stroke-linejoin: round;
  paint-order: stroke;
  font-size: 13px;
  font-weight: 700;
  text-anchor: middle;
}
