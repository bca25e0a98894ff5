.years { display: grid; grid-template-columns: 1fr 1fr; gap: 0.75rem }
.years input { min-width: 0; width: 100% }
