.key { display: flex; flex-wrap: wrap; gap: 0.2rem 1rem; margin: 0 0 0.5rem; padding: 0; font-size: 0.85rem }
.key li { display: flex; align-items: center; gap: 0.35rem; color: var(--muted-foreground) }
.mark { width: 1.1rem; height: 0.65rem }

/* The tracks keep room for the scale's first and last labels. */
.timeline { display: grid; grid-template-columns: minmax(5rem, 11rem) minmax(11rem, 1fr) auto; column-gap: 1.5rem }

.scale { position: relative; grid-column: 2; height: 1.3rem; color: var(--muted-foreground); font-size: 0.8rem }
.scale > div { position: absolute }
.scale span { position: absolute; translate: -50%; white-space: nowrap }

/* This is as wide as the room that its label has to spare, so it tells when there's none. */
.optional { width: calc(var(--room) * 1% - (var(--longest-label) + 1) * 1ch); container-type: inline-size }

@container (max-width: 0px) {
  .optional span { display: none }
}

.period { display: grid; grid-column: 1 / -1; grid-template-columns: subgrid; align-items: center; border-top: 1px solid var(--border) }
.period.chosen { background: var(--chosen-wash) }
.period > button { display: block; overflow: hidden; color: inherit; text-align: start; text-decoration: none; text-overflow: ellipsis; white-space: nowrap }
.when { font-size: 0.9rem; white-space: nowrap }

.track { position: relative; display: grid; align-content: center; align-self: stretch; min-height: 1.9rem; padding-block: 0.3rem }
.track i { position: absolute; inset-block: 0; border-left: 1px solid var(--border) }
.track span { position: absolute; inset-block: 0.2rem; min-width: 3px }

.lane { position: relative; height: 1.05rem }
.lane button { position: absolute; top: 0; min-height: 0; margin-left: 0.3rem; color: var(--ink); font-size: 0.75rem; line-height: 1.05rem }

/* The bars are backgrounds, which a browser would otherwise leave off the paper. */
.window, .gap, .range, .kept { border-radius: 3px; print-color-adjust: exact }
.window { background: light-dark(#ecd29a, #66532a) }
.window.open-start { mask: linear-gradient(to right, transparent, #000 80%) }
.window.open-end { mask: linear-gradient(to left, transparent, #000 80%) }
.gap { background: repeating-linear-gradient(135deg, color-mix(in srgb, var(--trouble) 45%, transparent) 0 2px, transparent 2px 5px) }
.range { border: 1.5px solid var(--chosen); background: var(--sheet) }
.kept { background: var(--chosen) }
.doubted .range { border: 1.5px dashed var(--muted-foreground) }
.disputed .range { border-color: var(--trouble) }

@media (max-width: 40rem) {
  .timeline { grid-template-columns: minmax(0, 1fr) auto; column-gap: 0.5rem }
  .scale, .track { grid-column: 1 / -1; margin-inline: max(1.4rem, var(--longest-label) * 0.23rem) }
  .scale { font-size: 0.7rem }
  .when { grid-area: 1 / 2; text-align: end }
}
