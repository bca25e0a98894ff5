.patterns { position: absolute; width: 0; height: 0 }
.patterns path { fill: none; stroke-width: 1.3; stroke-linecap: round; stroke-linejoin: round }
