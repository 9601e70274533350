rect { fill: #1f5fae26; stroke: var(--chalk); stroke-width: 6; stroke-dasharray: 1 13; stroke-linecap: round }
circle { fill: var(--chalk); opacity: 0.7 }
