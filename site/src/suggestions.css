.suggestion { height: 1.9rem; min-height: 0; padding: 0; font-family: var(--font-letters); color: var(--chalk) }
em { grid-column: 1 / -1 }
