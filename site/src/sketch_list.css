.entry { display: inline-flex; color: var(--chalk); background: #1f5fae14; border: 2px dotted var(--chalk); border-radius: 1rem }
.entry button { display: inline-flex; align-items: center; gap: 0.2rem; width: auto; padding: 0.3rem 0.55rem; font: 600 0.85rem var(--font-sans); color: inherit; border-radius: 1rem; opacity: 1; scroll-margin-bottom: var(--foot-clearance) }
.entry button:hover { background: #1f5fae22 }
.entry.spelled { color: var(--muted-foreground); background: none; border-color: #3d2a1a40 }
