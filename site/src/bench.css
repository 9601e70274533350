section { outline: none }
h3 { display: flex; align-items: baseline; gap: 0.6rem; margin: 0 0 0.5rem; font-size: 1.15rem }
h3 small { font: 0.85rem var(--font-sans); color: var(--muted-foreground); letter-spacing: 0 }
h3 .par { margin-left: auto; color: var(--chalk) }
h3 button { align-self: center; margin: -0.3rem -0.5rem -0.3rem auto; font-family: var(--font-sans); letter-spacing: 0 }

/* The trade shares the pile's heading, since a phone has no room for another row. */
.pile-heading { gap: 0.5rem; white-space: nowrap }
.pile-heading .deal { flex: 1; align-self: center; line-height: 0.95; white-space: normal; text-align: right; color: var(--leaf) }
.pile-heading button { margin-right: 0; padding-inline: 0.45rem }

form { display: flex; flex-direction: row; align-items: stretch; gap: 0.4rem }
form button { flex: none; height: auto; align-self: stretch }
input { flex: 1; min-width: 0; height: 2.6rem; font: 700 1.15rem var(--font-letters); letter-spacing: 0.15em; text-transform: uppercase; background: white }

/* It keeps its height, so that the tiles below don't move while they're being picked. */
.guidance { display: grid; grid-template-columns: minmax(0, 1fr) auto; align-content: start; align-items: center; gap: 0.3rem; min-height: 4.4rem; margin-top: 0.5rem; font-size: 0.9rem }
.chips { display: flex; flex-wrap: wrap; align-items: center; gap: 0.35rem }
.guidance p { margin: 0 }
.hints { grid-column: 1 / -1 }

/* Hints take two rows, whether or not they've come yet. */
.asked { display: grid; grid-template: repeat(2, minmax(1.9rem, auto)) / repeat(4, 1fr) }
.asked .link { grid-area: 2 / 3 / 3 / 5; justify-self: end; min-height: 0 }

.pile { display: grid; grid-template-columns: repeat(auto-fill, minmax(1.85rem, 1fr)); gap: 0.4rem 0.28rem }

.tile, .offcut {
  font: 700 1rem var(--font-letters);
  color: var(--ink);
  background: var(--wood);
  border-radius: 5px;
  box-shadow: 0 2px 0 var(--wood-edge), inset 0 1px 0 #fff8;
}

.tile { display: grid; place-items: center; aspect-ratio: 1; padding: 0; min-height: 0; transition: translate 0.1s; touch-action: manipulation }
.tile:nth-child(3n) { rotate: 3deg }
.tile:nth-child(4n + 1) { rotate: -3deg }
.tile:hover, .offcut:hover { background: #f5d9a8 }
.traded { position: relative; outline: 2px solid var(--leaf) }
.traded :global(svg) { position: absolute; top: -6px; left: -6px; width: 15px; height: 15px; padding: 2px; color: white; background: var(--leaf); border-radius: 50%; stroke-width: 3 }
.tile.picked { translate: 0 -3px; color: white; background: var(--chalk); box-shadow: 0 3px 0 #123a6b }
.tile:disabled { rotate: none; opacity: 1; color: #3d2a1a30; background: #3d2a1a0d; box-shadow: none }

.offcut { display: inline-flex; align-items: center; gap: 0.3rem; width: auto; padding: 0.35rem 0.4rem 0.35rem 0.6rem; font-size: 0.85rem }
.entry { display: inline-flex; color: var(--chalk); background: #1f5fae14; border: 2px dotted var(--chalk); border-radius: 1rem }
.entry button { display: inline-flex; align-items: center; gap: 0.2rem; width: auto; padding: 0.3rem 0.55rem; font: 600 0.85rem var(--font-sans); color: inherit; border-radius: 1rem; opacity: 1 }
.entry button:hover { background: #1f5fae22 }
.entry.spelled { color: var(--muted-foreground); background: none; border-color: #3d2a1a40 }
.tools { margin: 0.6rem 0 0 -0.5rem }

/* The focus mustn't end up behind the buttons at the foot. */
.pile-heading button, .entry button, .offcut, .tools button { scroll-margin-bottom: 7rem }

@media (max-width: 760px) {
  .pile { row-gap: 0.3rem }
  .tile { aspect-ratio: 8 / 7 }
}
