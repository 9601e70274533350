.scene { position: relative; overflow: hidden; user-select: none; -webkit-user-select: none }
svg { position: absolute; inset: 0; width: 100%; height: 100%; overflow: visible; transform-origin: 50% 85%; transition: scale 1.5s }
.building { touch-action: pinch-zoom }

.outline { fill: #ffffff38; stroke: white; stroke-width: 4; stroke-dasharray: 4 12; stroke-linecap: round }
.as-laid { stroke: white; stroke-width: 50; stroke-linecap: round; opacity: 0.4 }

@media (max-width: 760px) {
  .scene { aspect-ratio: 1120 / 1070; width: 100%; max-height: 62dvh }
}

@media (prefers-reduced-motion: reduce) { svg { transition: none } }
