h3 .par { margin-left: auto; color: var(--chalk) }
.offcut { display: inline-flex; align-items: center; gap: 0.3rem; width: auto; padding: 0.35rem 0.4rem 0.35rem 0.6rem; font-size: 0.85rem }
.tools { margin: 0.6rem 0 0 -0.5rem }
.offcut, .tools :global(button) { scroll-margin-bottom: var(--foot-clearance) }
