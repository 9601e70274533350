form { display: flex; flex-direction: row; align-items: stretch; gap: 0.4rem }
form button { flex: none; height: auto; align-self: stretch }
input { flex: 1; min-width: 0; height: 2.6rem; font: 700 1.15rem var(--font-letters); letter-spacing: 0.15em; text-transform: uppercase; background: white }

/* It keeps its height, so that the tiles below don't move while they're being picked. */
.guidance { display: grid; grid-template-columns: minmax(0, 1fr) auto; align-content: start; align-items: center; gap: 0.3rem; min-height: 4.4rem; margin-top: 0.5rem; font-size: 0.9rem }
.guidance p { margin: 0 }
.hints { grid-column: 1 / -1 }

/* Hints take two rows, whether or not they've come yet. */
.asked { display: grid; grid-template: repeat(2, minmax(1.9rem, auto)) / repeat(4, 1fr) }
.asked .link { grid-area: 2 / 3 / 3 / 5; justify-self: end; min-height: 0 }

.pile { display: grid; grid-template-columns: repeat(auto-fill, minmax(1.85rem, 1fr)); gap: 0.4rem 0.28rem }

.tile { display: grid; place-items: center; aspect-ratio: 1; padding: 0; min-height: 0; transition: translate 0.1s; touch-action: manipulation }
.tile:nth-child(3n) { rotate: 3deg }
.tile:nth-child(4n + 1) { rotate: -3deg }
.traded { position: relative; outline: 2px solid var(--leaf) }
.traded :global(svg) { position: absolute; top: -6px; left: -6px; width: 15px; height: 15px; padding: 2px; color: white; background: var(--leaf); border-radius: 50%; stroke-width: 3 }
.tile.picked { translate: 0 -3px; color: white; background: var(--chalk); box-shadow: 0 3px 0 #123a6b }
.tile:disabled { rotate: none; opacity: 1; color: #3d2a1a30; background: #3d2a1a0d; box-shadow: none }

@media (max-width: 760px) {
  .pile { row-gap: 0.3rem }
  .tile { aspect-ratio: 8 / 7 }
}
