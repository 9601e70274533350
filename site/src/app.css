.page { display: grid; grid-template: auto minmax(0, 1fr) / minmax(0, 1fr); height: 100dvh; background: var(--paper); color: var(--ink) }

header {
  display: flex;
  flex-wrap: wrap;
  align-items: center;
  gap: 0.25rem 1rem;
  padding: 0.5rem 1.25rem;
  background: repeating-linear-gradient(90deg, #0000 0 46px, #0002 46px 48px), var(--barn-red);
  border-bottom: 4px solid #fffaf0;
  color: #fffaf0;
}

h1 { flex: 1; margin: 0; font-size: 1.6rem; white-space: nowrap; color: inherit }
.help { color: inherit; outline-color: white }
.help:hover { background: #0002 }
main { display: grid; min-height: 0; grid-template: minmax(0, 1fr) / minmax(0, 1fr) 24rem }
aside { display: flex; flex-direction: column; gap: 1rem; padding: 1rem 1.25rem 0; overflow-y: auto }
h2 { margin: 0; font-size: 1.7rem; color: var(--barn-red) }

@media (max-width: 760px) {
  .page { display: block; height: auto; min-height: 100dvh }
  header { padding: 0.25rem 0.75rem }
  h1 { font-size: 1.25rem }
  .help { height: 2.2rem; min-height: 0 }
  main { display: block }
  aside { gap: 0.6rem; padding: 0.6rem 0.75rem 0; overflow: visible }
  h2 { font-size: 1.3rem }

  /* While a word is being spelled, the grid and the pile both have to fit on the screen. The
     bench covers the neighbors, since the grid mustn't move in the middle of a drag. */
  .spelling { position: relative; margin-top: calc(-0.155 * min(95.5vw, 62dvh)); background: var(--paper) }
  .spelling hgroup { display: none }
  .spelling :global(.outcome.ready) { position: static }
}
