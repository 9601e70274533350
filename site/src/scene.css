.scene { position: relative; overflow: hidden; user-select: none; -webkit-user-select: none }
svg { position: absolute; inset: 0; width: 100%; height: 100%; overflow: visible; touch-action: pinch-zoom }
svg :global(.letter) { font: 700 40px var(--font-letters); text-anchor: middle; dominant-baseline: central }

@media (max-width: 760px) {
  .scene { aspect-ratio: 1120 / 1040; width: 100%; max-height: 62dvh }
}
