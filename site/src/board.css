.grid path { stroke: #28506e; stroke-width: 1.5; opacity: 0.17 }

#grid { fill: transparent; cursor: crosshair; outline: none; -webkit-tap-highlight-color: transparent }
.spoken { opacity: 0; pointer-events: none }
.cursor { fill: none; stroke: var(--chalk); stroke-width: 4; opacity: 0 }
@media (hover: hover) { .board:hover .cursor { opacity: 0.35 } }
.board:has(:focus-visible) .cursor { opacity: 1 }

.start { fill: #fff4; stroke: var(--chalk); stroke-width: 7 }
.stop { fill: #fff3; stroke: var(--chalk); stroke-width: 4 }

.marked rect { fill: #ffffffe6; stroke: var(--chalk); stroke-width: 4; stroke-dasharray: 14 8 }
.marked path { stroke: var(--chalk); stroke-width: 4; stroke-linecap: round }
.marked text { fill: var(--chalk) }
.marked .given { fill: var(--wood-edge) }
.marked .clash { fill: #d21f10; text-decoration: line-through }
.refused rect { stroke: #d21f10 }
