@import "stet/look";

@palette { color: #a8352a; gray: warm }

:root {
  --font-heading: "Iowan Old Style", "Palatino Linotype", Palatino, Georgia, serif;
  --font-letters: Rockwell, "Roboto Slab", "DejaVu Serif", Georgia, serif;
  --paper: #fbf4e4;
  --ink: #3d2a1a;
  --wood: #ecc68b;
  --wood-edge: #8d5f2e;
  --peg: #7a4a22;
  --barn-red: #a8352a;
  --chalk: #1f5fae;
  --leaf: #3c7334;
}
