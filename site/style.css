@import "stet/look";

@palette { color: #b3222a; gray: warm }

:root {
  --font-heading: "Iowan Old Style", "Palatino Linotype", Palatino, Georgia, "Liberation Serif", serif;
  --cream: #fbf3df;
  --pencil: #a38a68;
  --ink: #43291f;
  --leaf: #3f6b35;
}

html { background: url(./grain.svg) #e9dcc0 }
body, .studio { background: none; color: var(--ink) }

/* The steps run down the left, and the picture takes the rest of the window. */
.studio {
  display: grid;
  grid-template-columns: 20.5rem minmax(0, 1fr);
  grid-template-rows: repeat(4, auto) 1fr;
  gap: 1.1rem 2rem;
  max-width: 110rem;
  margin: auto;
  padding: 1.25rem 1.75rem;
}

.studio h1 { font: italic 600 2.4rem/1.1 var(--font-heading); color: #a31d26; margin: 0 }
.studio > header p { font: italic 1.05rem var(--font-heading); margin: 0.2rem 0 0 }

.studio > section { display: grid; gap: 0.5rem; align-content: start; counter-increment: step }
.studio h2 { display: flex; gap: 0.5rem; font: 600 1.15rem var(--font-heading); margin: 0 }
.studio h2::before { content: counter(step) / ""; color: #a31d26; font-style: italic }
.studio h2 label { font: inherit; color: inherit }

.writing textarea { font: 1.1rem/1.3 var(--font-heading); min-height: 4rem; background: var(--cream) }
.notes:empty { position: absolute }
.notes p { margin: 0; font-size: 0.85rem; color: #8a2a1c; overflow-wrap: anywhere }

.papers { display: flex; gap: 0.55rem; padding-left: 0.25rem }
.papers button { width: 1.5rem; height: 1.5rem; min-height: 0; border-radius: 50% }
.papers [aria-pressed="true"] { box-shadow: 0 0 0 2px var(--cream), 0 0 0 3.5px var(--ink) }

.easel { grid-area: 1 / 2 / -1; position: sticky; top: 1.25rem; align-self: start }

.sheet { display: block; width: 100%; background: var(--cream) }
.sheet .paper { filter: drop-shadow(14px 26px 22px rgb(70 35 10 / 0.4)) }

@media (max-width: 56rem) {
  .studio { display: flex; flex-direction: column; padding: 1rem 0.75rem }
  .easel { position: static; align-self: stretch }
}
