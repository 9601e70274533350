.outcome { display: grid; gap: 0.9rem; padding: 1.1rem 0; border-top: 1px solid #3d2a1a22 }
p { margin: 0 }
h3 { margin: 0; font-size: 2rem }
blockquote { margin: 0; font: italic 1.15rem/1.35 var(--font-heading); color: var(--ink); border-color: var(--wood) }
footer, .replay { display: flex; align-items: center; gap: 0.6rem }
footer { flex-wrap: wrap }
footer button, .ready button { flex: 1 0 auto; min-height: 2.8rem; font-size: 1rem }
.replay input { flex: 1 }

.ready { position: sticky; bottom: 0; display: flex; align-items: center; margin-top: auto; padding: 0.75rem 0; background: var(--paper) }
.reach { display: flex; align-items: center; gap: 0.35rem; font-size: 0.9rem }
.ready:has(.above) { flex-wrap: wrap; row-gap: 0.4rem }
.above { flex-basis: 100% }
.reach :global(svg) { fill: #ffc531; color: #a86c00 }

.score { display: flex; align-items: center; gap: 0.75rem; padding: 0.75rem; border-radius: 8px; background: #3d2a1a0d }
.score :global(svg) { flex: none; width: 2.4rem; height: 2.4rem; opacity: 0.4 }
.won { color: #123a6b; background: #dceafb }
.won :global(svg) { fill: #5b9bf0; opacity: 1 }
