h3 { gap: 0.5rem; white-space: nowrap }
h3 .deal { flex: 1; align-self: center; line-height: 0.95; white-space: normal; text-align: right; color: var(--leaf) }
h3 button { margin-right: 0; padding-inline: 0.45rem; scroll-margin-bottom: var(--foot-clearance) }

.trade { width: 27rem; background: var(--paper); color: var(--ink) }
h2 { font-size: 1.5rem; color: var(--barn-red) }
fieldset { padding: 0; border: 0 }
p { margin: 0 }
.letters { display: grid; grid-template-columns: repeat(auto-fill, minmax(2.4rem, 1fr)); gap: 0.45rem 0.35rem }

label {
  position: relative;
  display: flex;
  align-items: center;
  justify-content: center;
  aspect-ratio: 1;
  font: 700 1.1rem var(--font-letters);
  background: var(--wood);
  border-radius: 5px;
  box-shadow: 0 2px 0 var(--wood-edge), inset 0 1px 0 #fff8;
}

label:hover { background: #f5d9a8 }
label:has(:checked) { color: white; background: var(--chalk); border-radius: 50%; box-shadow: 0 2px 0 #123a6b; outline: 2px solid transparent }
label:has(:focus-visible) { outline: 2px solid var(--ink); outline-offset: 2px }
input { position: absolute; inset: 0; width: 100%; height: 100%; margin: 0; opacity: 0; cursor: pointer }
