.suggestion { font-family: var(--font-letters); color: var(--chalk) }
