.help { width: min(52rem, 94vw); max-width: none }
.parts { display: flex; flex-wrap: wrap; gap: 1rem 2.5rem }
.parts > :first-child { flex: 3 1 20rem }
.parts > :last-child { flex: 2 1 15rem }
h2 { margin: 0 0 0.6rem; font-family: var(--font-heading); outline: none }
p { margin: 0 0 0.7rem }
