@import "stet/look";

@palette { color: #a8352a; gray: warm }

:root {
  --font-heading: "Iowan Old Style", "Palatino Linotype", Palatino, Georgia, serif;
  --font-letters: Rockwell, "Roboto Slab", "DejaVu Serif", Georgia, serif;
  --font-size: 15px;
  --secondary: light-dark(#f5e9cf, #2b2118);
  --paper: #fbf4e4;
  --ink: #3d2a1a;
  --wood: #ecc68b;
  --wood-edge: #8d5f2e;
  --peg: #7a4a22;
  --barn-red: #a8352a;
  --chalk: #1f5fae;
  --leaf: #3c7334;

  /* The focus mustn't end up behind the buttons at the sidebar's foot. */
  --foot-clearance: 7rem;
}

h2, h3 { font-family: var(--font-heading) }
.letter { font: 700 40px var(--font-letters); text-anchor: middle; dominant-baseline: central }

/* The pile and the two lists are each a shelf. With :where, a file's own rules override these. */
.shelf { outline: none }
:where(.shelf) h3 { display: flex; align-items: baseline; gap: 0.6rem; margin: 0 0 0.5rem; font-size: 1.15rem }
:where(.shelf) h3 small { font: 0.85rem var(--font-sans); color: var(--muted-foreground); letter-spacing: 0 }
:where(.shelf) h3 button { align-self: center; margin: -0.3rem -0.5rem -0.3rem auto; font-family: var(--font-sans); letter-spacing: 0 }
.chips { display: flex; flex-wrap: wrap; align-items: center; gap: 0.35rem }

.wooden {
  font: 700 1rem var(--font-letters);
  color: var(--ink);
  background: var(--wood);
  border-radius: 5px;
  box-shadow: 0 2px 0 var(--wood-edge), inset 0 1px 0 #fff8;
}

.wooden:hover { background: #f5d9a8 }

[role="tablist"] { flex: 0 1 30rem; display: flex; gap: 2px; margin: 0; border: 0; box-shadow: none }
[role="tab"] { flex: 1; min-width: 0; height: auto; padding: 0; border: 0; border-radius: 6px; box-shadow: none; outline-color: white }
[role="tab"]:hover { background: #0002 }
[role="tab"][aria-selected="true"] { background: #561710 }
[role="tabpanel"] { display: grid; grid-template-columns: minmax(0, 1fr); min-height: 0; margin: 0; padding: 0 }
