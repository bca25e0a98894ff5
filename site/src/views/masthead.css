.masthead { display: flex; flex-wrap: wrap; align-items: center; gap: 0.4rem 1rem; padding-block: 0.6rem }
h1 { display: flex; align-items: center; gap: 0.5rem; margin: 0; font-size: 1.35rem; white-space: nowrap }

.title { flex: 1; width: 9rem; min-width: 9rem; max-width: 26rem; border-color: transparent; background: none; box-shadow: none; font-style: italic }
.title:is(:hover, :focus) { border-color: var(--input); background: var(--sheet) }

.actions { display: flex; flex-wrap: wrap; align-items: center; gap: 0.15rem; margin-inline-start: auto }
.alert { display: flex; flex-wrap: wrap; align-items: center; justify-content: space-between; gap: 0.4rem 1rem; margin: 0 0 0.75rem }

@media print {
  .actions { display: none }
}
