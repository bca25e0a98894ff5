h3 { margin: 0.9rem 0 0.2rem; font-size: 1rem }
p, ul { margin: 0; padding: 0 }
