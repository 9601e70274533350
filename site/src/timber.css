.beam { animation: appear 0.25s }
.plank { fill: var(--wood); stroke: var(--wood-edge); stroke-width: 3; transition: fill 0.6s }
.down .plank { fill: #e2b677 }
.rising .plank, .falling .plank { fill: #f5d9a8 }
.beam.loose .plank { fill: #f2a58a; stroke: var(--barn-red) }
.grain { fill: none; stroke: var(--wood-edge); stroke-width: 2; stroke-dasharray: 90 26 34 40; opacity: 0.3 }

text { fill: var(--ink) }
.peg circle { fill: var(--peg); stroke: #4d2c11; stroke-width: 3 }
.peg text { fill: #fff4dc }

.stone path { fill: #b3b0a6; stroke: #736f66; stroke-width: 3; stroke-linejoin: round }
.stone .mortar { fill: none; opacity: 0.6 }
.stone circle { fill: #57534b }

.roof-point circle { fill: #fff6d880; stroke: #b97a00; stroke-width: 4; stroke-dasharray: 10 7.3 }
.roof-point .star { fill: #ffc531; stroke: #a86c00; stroke-width: 3; stroke-linejoin: round }
.reached circle { fill: none; stroke: #f2b01e; stroke-width: 6; stroke-dasharray: none }
.reached .seal { fill: var(--leaf); stroke: white; stroke-width: 3 }
.tick { fill: none; stroke: white; stroke-width: 4; stroke-linecap: round; stroke-linejoin: round }

@keyframes appear { from { opacity: 0 } }
