rect { fill: #1f5fae26; stroke: var(--chalk); stroke-width: 6; stroke-dasharray: 1 13; stroke-linecap: round }
circle { fill: var(--chalk); opacity: 0.7 }
.peg { fill: white; stroke: var(--chalk); stroke-width: 7; opacity: 1 }
.loose { --chalk: var(--barn-red) }
.loose rect { fill: #f2a58a70 }
