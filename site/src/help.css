.sheet { width: 40rem; background: var(--paper); color: var(--ink) }
h2 { font-size: 1.6rem; color: var(--barn-red); outline: none }
.joints { display: grid; grid-template-columns: repeat(3, 1fr); gap: 0.75rem }
figure { margin: 0; text-align: center }
svg { width: 100% }
li + li { margin-top: 0.25rem }
