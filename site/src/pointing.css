span { display: inline-flex }
.halo { fill: none; stroke: #7b2fbe; stroke-width: 10; filter: drop-shadow(0 0 8px white) }
