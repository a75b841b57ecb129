@import "stet/look";

@palette { color: #b92d1c; gray: warm; buttons: ink }

/* The colors are a drawing desk's: blue pencil for the average, and red for what differs from it. */
:root {
  --newsprint: #f5efe2;
  --paper: #fffdf7;
  --ink: #211d1a;
  --faint: #675f55;
  --rule: #d9d0bd;
  --red: #b92d1c;
  --red-wash: #fbe9e2;
  --blue: #1b6ba3;
  --pencil: #3d9be0;
  --serif: "Iowan Old Style", "Palatino Linotype", Palatino, Georgia, "Liberation Serif", serif;
  --radius: 4px;
}

@media (prefers-reduced-motion: no-preference) { html { scroll-behavior: smooth } }

/* The focus has to clear the bar. Scroll padding would move the page when the bar itself got it. */
main * { scroll-margin-top: 4rem }

body { background: var(--newsprint); color: var(--ink) }
.essay { max-width: 68rem; margin: 0 auto; padding: 0 1rem; background: none; color: var(--ink) }
.essay > header, h1, .chapter > h2, .chapter > p { font-family: var(--serif) }

.chapter { padding: 2.5rem 0 1.5rem; scroll-margin-top: 2.5rem }
.chapter > h2, .chapter > p { max-width: 41rem; margin: 0 auto 1rem }
.chapter > h2 { font-size: clamp(1.6rem, 4vw, 2.2rem); line-height: 1.15 }
.chapter > p { font-size: 1.2rem; line-height: 1.55 }
.numeral { margin-right: 0.6rem; color: var(--red); font-style: italic }

.kicker, h3 {
  margin: 0;
  color: var(--faint);
  font: 600 0.78rem/1.4 var(--font-sans);
  letter-spacing: 0.1em;
  text-transform: uppercase;
}

/* A plate is a sheet of drawing paper, which holds a chapter's figures and their controls. */
.plate {
  margin: 1.75rem 0;
  padding: clamp(0.75rem, 2.5vw, 1.75rem);
  border: 1px solid var(--rule);
  background: var(--paper);
  box-shadow: 4px 4px 0 #e8dfcb;
}

figure { margin: 0; min-width: 0 }
figcaption { color: var(--ink); font: italic 1.05rem/1.3 var(--serif); text-align: center; text-wrap: balance }

/* The paper is cut to fit the face, so a caliper may run over its edge. */
.portrait { display: block; width: 100%; height: auto; aspect-ratio: 210 / 250; overflow: visible }

.red { color: var(--red) }
.blue { color: var(--blue) }
.actions { display: flex; flex-wrap: wrap; align-items: center; gap: 0.6rem; font-family: var(--font-sans) }
.actions > :is(button, .button):not(.primary) { border: 1px solid var(--faint); background: var(--paper) }
.actions > :is(button, .button):not(.primary):hover { border-color: var(--ink); background: var(--newsprint) }
label.centered { width: fit-content; margin-inline: auto }

.tile {
  display: flex;
  flex-direction: column;
  align-items: center;
  justify-content: start;
  gap: 0;
  height: auto;
  padding: 0.2rem 0.2rem 0.4rem;
  border: 2px solid transparent;
  border-radius: 6px;
  font-size: 0.75rem;
  line-height: 1.2;
  text-align: center;
  white-space: normal;
  cursor: pointer;
}

.tile:hover { border-color: var(--rule) }
.tile[aria-pressed="true"] { border-color: var(--red); background: var(--red-wash) }

.tracing { fill: none; stroke: var(--pencil); stroke-width: 1; stroke-linecap: round }
.trio { display: grid; grid-template-columns: repeat(3, minmax(0, 1fr)); gap: clamp(0.25rem, 3vw, 2.5rem); max-width: 54rem; margin: 0 auto }
.slider { max-width: 34rem; margin: 1.25rem auto 0; justify-items: center }
.slider input { width: 100%; accent-color: var(--red) }

@media (width < 40rem) {
  .chapter > p { font-size: 1.1rem }
  figcaption { font-size: 0.9rem }
}

.caliper { fill: none; stroke: var(--red); stroke-width: 1.8; stroke-linecap: round }
.beside { display: grid; grid-template-columns: repeat(2, minmax(0, 1fr)); align-items: center; gap: 1.25rem 2rem }
.verdict { margin: 0; font: 1.2rem/1.35 var(--serif) }
.plate small { color: var(--faint) }

@media (width < 56rem) { .beside { grid-template-columns: minmax(0, 1fr) } }
