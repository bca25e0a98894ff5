.pin path { fill: #14606b; stroke: #fffaf0; stroke-width: 1.5; stroke-linejoin: round }
.pin circle { fill: #fffaf0; stroke: #2b2118 }
.pin text { fill: #fff; font-size: 12.5px; font-weight: 700; text-anchor: middle }

.pin.doubted path { fill: #6b655d; stroke-dasharray: 3 2 }
.pin.troubled path { fill: #c22a1c }
.pin.chosen path { stroke: #ffd45e; stroke-width: 3.5; stroke-dasharray: none }
