@import "stet/look";

@palette { color: #b3222a; gray: warm }

:root {
  --font-heading: "Iowan Old Style", "Palatino Linotype", Palatino, Georgia, "Liberation Serif", serif;
  --cream: #fbf3df;
  --pencil: #a38a68;
  --ink: #43291f;
  --leaf: #3f6b35;
  --join-blue: #2563a8;
}

html { background: url(./grain.svg) #e9dcc0 }
body, .studio { background: none; color: var(--ink) }

/* The steps run down the left, and the picture takes the rest of the window. */
.studio {
  display: grid;
  grid-template-columns: 20.5rem minmax(0, 1fr);
  grid-template-rows: repeat(4, auto) 1fr;
  gap: 1.1rem 2rem;
  max-width: 110rem;
  margin: auto;
  padding: 1.25rem 1.75rem;
}

.studio h1 { font: italic 600 2.4rem/1.1 var(--font-heading); color: #a31d26; margin: 0 }
.studio > header p { font: italic 1.05rem var(--font-heading); margin: 0.2rem 0 0 }

.studio > section { display: grid; gap: 0.5rem; align-content: start; counter-increment: step }
.studio h2 { display: flex; gap: 0.5rem; font: 600 1.15rem var(--font-heading); margin: 0 }
.studio h2::before { content: counter(step) / ""; color: #a31d26; font-style: italic }
.studio button:not(.primary, .plain, .ghost, [role="tab"]) {
  background: var(--cream);
  border-color: #c2ab84;
}
.studio small { color: #624a38 }
.studio h2 label { font: inherit; color: inherit }

.writing textarea {
  font: 1.1rem/1.3 var(--font-heading);
  min-height: 4rem;
  background: var(--cream);
}
.notes:empty { position: absolute }
.notes p { margin: 0; font-size: 0.85rem; color: #8a2a1c; overflow-wrap: anywhere }
.decorating .notes { display: flex; gap: 0.75rem; align-items: center; justify-content: space-between }
.notes button { flex: none }

.papers { display: flex; gap: 0.55rem; padding-left: 0.25rem }
.papers button { width: 1.5rem; height: 1.5rem; min-height: 0; border-radius: 50% }
.papers [aria-pressed="true"] { box-shadow: 0 0 0 2px var(--cream), 0 0 0 3.5px var(--ink) }

.slider { display: grid; grid-template-columns: 2.6rem 1fr 4rem; gap: 0.5rem; align-items: center }
.slider input { width: 100%; min-width: 0 }
.slider span { text-align: end; font-variant-numeric: tabular-nums; white-space: nowrap }
.paring .primary { min-width: 4.6rem }

.tools { display: grid; grid-auto-flow: column; gap: 2px }
.tools button {
  display: grid;
  justify-items: center;
  justify-content: center;
  gap: 0.1rem;
  padding: 0.3rem 0.2rem;
  border-radius: var(--radius);
  font-size: 0.72rem;
}
.tools svg { width: 1.75rem; height: 1.75rem; color: #a31d26; stroke-width: 1.5; overflow: visible }
.tools [aria-pressed="true"] { background: #a31d26; color: var(--cream) }
.tools [aria-pressed="true"] svg { color: inherit }

.dials { display: flex; gap: 0.75rem; align-items: end }
.dials label { flex: 1; row-gap: 0; min-width: 0 }
.dials [type="range"] { width: 100%; min-width: 0 }
.decorating .clear { justify-self: end }

.keeping .dials label { row-gap: 0.2rem }
.keeping select { background-color: var(--cream) }
.keeping .slider { grid-template-columns: 3rem 1fr 3.6rem }
.outcome { display: grid; gap: 0.15rem; align-content: start; min-height: 8rem }
.outcome p { margin: 0; font-size: 0.85rem }
.outcome .caution { color: #8a2a1c }

/* It's no wider than lets the picture and its buttons fit the window's height. */
.easel {
  grid-area: 1 / 2 / -1;
  place-self: start center;
  position: sticky;
  top: 1.25rem;
  width: min(100%, max(34rem, (100dvh - 10rem) * 1.414));
}


.undoing { position: absolute; top: 0.35rem; right: 0; display: flex }
.easel [role="tab"] { font: 600 1.05rem var(--font-heading) }
.easel [role="tabpanel"] { display: grid; gap: 0.75rem; padding: 0.75rem 0 0 }

/* The grain lies over the whole picture, so that everything in it looks like paper. */
.frame {
  position: relative;
  background: var(--cream);
  box-shadow: 0 1px 2px #46230a40, 0 8px 24px #46230a26;
}
.frame::after {
  content: "";
  position: absolute;
  inset: 0;
  background: url(./grain.svg);
  pointer-events: none;
}
.stage, .keepsake { display: block; width: 100% }
.keepsake { aspect-ratio: 297 / 210 }

.joins rect { fill: none; stroke: var(--join-blue); stroke-width: 14; stroke-dasharray: 70 50 }
.joins text {
  font: 600 200px var(--font-sans);
  fill: var(--join-blue);
  stroke: var(--cream);
  stroke-width: 60;
  stroke-linejoin: round;
  paint-order: stroke;
}

.keepsake .paper, .landed .paper { filter: drop-shadow(14px 28px 22px #46230a66) }
.raised { filter: drop-shadow(30px 60px 45px #46230a59) }
.knife { transition: transform 0.3s ease-out }

.lines-only :is(.keepsake, .window) path { fill: white; stroke: black; stroke-width: var(--edge-pen); filter: none }
.lines-only :is(.keepsake, .window) .holes { fill: none; stroke-width: var(--hole-pen) }

.stage .holes { fill: var(--cream) }
.landed .paper, .hanging .paper { fill: url(#peel-skin); stroke: url(#peel-skin); stroke-width: 6 }
.hanging .back { fill: #f1dfb4; stroke-width: 14 }
.hanging .back + .holes { fill: #cdb485 }
.plan .paper { fill: #f4e8cc; stroke: var(--pencil); stroke-width: 10; stroke-opacity: 0.7 }
.plan .holes { fill: #c2ab84 }
.flesh { fill: #fbecbb }
.bare .paper { fill: none; stroke: #dcc283; stroke-width: 10 }
.bare .holes { fill: #d6b574 }
.skin .paper { fill: url(#apple-skin) }

/* The stroke closes the kerf, where the knife hasn't been yet. */
.uncut .paper { stroke: url(#apple-skin); stroke-width: 36; stroke-linejoin: round }
.uncut .holes { fill-opacity: 0.55 }
.guideline {
  fill: none;
  stroke: var(--cream);
  stroke-width: 14;
  stroke-dasharray: 50 70;
  opacity: 0.6;
}

.stage { touch-action: none; user-select: none; -webkit-user-select: none }
.with-knife :is(.apple, .knife) { cursor: grab }
.with-punch, .with-mend { cursor: crosshair }
.preview { fill: #fffdf5b0; stroke: var(--leaf); stroke-width: 14; pointer-events: none }
.preview.refused { fill: #2f201840; stroke: #2f2018; stroke-dasharray: 30 30 }
.preview + .twins circle { visibility: hidden }
.twins { fill: none; stroke: #2f2018; stroke-width: 22; pointer-events: none }
.twins line { stroke-width: 14; stroke-dasharray: 14 60; stroke-linecap: round }

#hint {
  margin: 0;
  min-height: 2.6em;
  font: italic 1.1rem/1.3 var(--font-heading);
  text-align: center;
}
#hint.remark { color: #a31d26; font-weight: 600 }

@media (max-width: 56rem) {
  .studio { display: flex; flex-direction: column; padding: 1rem 0.75rem }
  .easel { position: relative; top: 0; width: 100% }
}

/* On a narrow phone there's room beside the tabs for just the icons. */
@media (max-width: 27rem) {
  .undoing button { font-size: 0; gap: 0 }
  .undoing svg { width: 1.1rem; height: 1.1rem }
}

/* Only the picture is printed. It has margins of its own. */
@page { size: landscape; margin: 0 }
@page a4 { size: A4 landscape }
@page letter { size: letter landscape }

.on-a4 { --sheet-width: 297mm; --sheet-height: 210mm }
.on-letter { --sheet-width: 279.4mm; --sheet-height: 215.9mm }
.pages { display: none }

.margins { fill: var(--join-blue); font: 140px var(--font-sans); dominant-baseline: central }
.margins .name { font-size: 200px; font-weight: 600 }
.margins .advice { font-size: 110px; text-anchor: end }
.margins .neighbour { text-anchor: middle }

@media print {
  html, .frame, .frame div { background: none; box-shadow: none }
  .studio { display: block; padding: 0 }
  .studio > :not(.easel, .pages), .studio:has(.printout) > .easel,
  .easel > :not([role="tabpanel"]), .frame ~ *, .frame::after, .frame button {
    display: none;
  }
  .easel { position: static; width: min(100%, 140vh); margin: auto }
  .easel [role="tabpanel"] { padding: 0 }
  .keepsake .paper { filter: none }

  /* A page is a little shorter than its sheet, so that rounding can't spill it onto a blank one. */
  .is-keepsake.on-a4 { page: a4 }
  .is-keepsake.on-letter { page: letter }
  .is-keepsake .easel, .page { width: 100%; height: calc(var(--sheet-height) - 2mm); overflow: hidden }
  .keepsake, .page > svg { display: block; width: var(--sheet-width); height: var(--sheet-height); max-width: none }
  .pages { display: block }
  .page + .page { break-before: page }

  /* A close-up would cut the coils off. */
  .frame div { scale: none !important; translate: none !important; transition: none !important }
}
