.findings { display: grid; gap: 0.6rem; outline: none }

.finding {
  display: grid;
  gap: 0.25rem;
  padding: 0.6rem 0.75rem;
  border-left: 4px solid var(--trouble);
  border-radius: 6px;
  background: var(--trouble-wash);
}

.question { border-left-color: var(--query); background: var(--query-wash) }
.question .buttons, .circle header .buttons { flex: initial; flex-wrap: wrap }

.finding header { display: flex; flex-wrap: wrap; align-items: center; justify-content: space-between; gap: 0.25rem 1rem }
.finding h3 { margin: 0; font-size: 1rem }
.finding p, .all-clear { margin: 0 }
.all-clear { padding: 0.75rem; border-radius: 6px; background: var(--chosen-wash) }
.link { font: inherit; text-align: start; white-space: normal; overflow-wrap: anywhere }
ul { margin: 0; padding: 0 }
