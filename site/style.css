@import "stet/look";

@palette { color: #e0a458 }

:root {
  --font-size: 14px;
  --font-heading: "Iowan Old Style", Palatino, Georgia, serif;
  --cream: #fff3e0;
  --brass: #d8ac6c;
  --panel: #130f1ed9;
  --panel-edge: #d8ac6c40;
  --side-width: clamp(13rem, 20vw, 18rem);
  --side-gap: clamp(0.75rem, 12vw - 7.5rem, 14rem);
}

html, body { margin: 0; height: 100%; overflow: hidden; background: #0c0a16; }

.workshop { position: fixed; inset: 0; background: #0c0a16; }
.workshop :is(h1, h2) { margin: 0; font-family: var(--font-heading); font-weight: 400; color: var(--cream); }

#lamp {
  position: absolute;
  inset: auto 0 0;
  width: 100%;
  height: 100%;
  /* The scene is 216 cells high, and the 122 that a vessel can span have to fit between the panels. */
  max-height: calc((100vw - 2 * (var(--side-width) + var(--side-gap))) * 216 / 122);
  touch-action: none;
}

#lamp:focus-visible { outline: 2px solid var(--brass); outline-offset: -2px; }

#keys { display: none; }

#lamp:focus-visible + #keys {
  display: block;
  position: absolute;
  inset: 0.4rem 0 auto;
  z-index: 1;
  width: fit-content;
  margin: 0 auto;
  padding: 0.1rem 0.7rem;
  font-size: 0.8rem;
  background: var(--panel);
  border-radius: 1rem;
  pointer-events: none;
}

.hint {
  position: absolute;
  inset: auto calc(var(--side-width) + var(--side-gap) + 1rem) 0.5rem;
  margin: 0;
  text-align: center;
  color: #e8d5bd;
  text-shadow: 0 1px 4px black;
  pointer-events: none;
}

/* The ribbon */

.family {
  position: absolute;
  inset: 0 var(--side-gap) 1.5rem auto;
  width: var(--side-width);
  display: flex;
  flex-direction: column;
}

.family header {
  padding: 1rem 0.25rem 0.6rem;
  text-align: center;
  background: var(--panel);
  border: solid var(--panel-edge);
  border-width: 0 1px;
  border-bottom: 3px solid var(--brass);
}

.family h2 { font-size: 1.15rem; }
.family .dial { margin: 0 0.6rem -0.4rem; font-size: 0.72rem; color: var(--muted-foreground); }

.tally {
  display: flex;
  flex-wrap: wrap;
  justify-content: center;
  gap: 0 0.7em;
  margin: 0.25rem 0 0;
  padding: 0;
  list-style: none;
  font-size: 0.72rem;
  color: var(--muted-foreground);
}

.splits::before, .mergers::before { content: ""; display: inline-block; margin-right: 0.45em; }
.splits::before { width: 0.55em; height: 0.55em; rotate: 45deg; background: var(--cream); }
.mergers::before { width: 0.75em; height: 0.75em; border: 2px solid var(--cream); border-radius: 50%; }

#ribbon {
  flex: 1 1 0;
  width: 100%;
  min-height: 0;
  clip-path: polygon(0 0, 100% 0, 100% 100%, 50% calc(100% - 2.5rem), 0 100%);
}

.legend {
  position: absolute;
  inset: 55% 14% auto;
  font: italic 1rem/1.5 var(--font-heading);
  text-align: center;
  color: #c9b79f;
  transition: opacity 3s, visibility 3s;
}

.legend.faded { opacity: 0; visibility: hidden; }

/* The toolbox */

.toolbox {
  position: absolute;
  inset: 1.5rem auto auto var(--side-gap);
  width: var(--side-width);
  max-height: calc(100% - 3rem);
  overflow-y: auto;
  container-type: inline-size;
  display: grid;
  gap: 1rem;
  padding: 1rem;
  background: var(--panel);
  border: 1px solid var(--panel-edge);
  border-radius: 0.9rem;
}

@media (max-height: 675px) {
  .toolbox { top: 0.75rem; max-height: calc(100% - 1.5rem); gap: 0.4rem; }
}

.toolbox h1 { font-size: 1.3rem; text-align: center; }
.toolbox h3 { margin: 0 0 0.4rem; font-size: 0.78rem; font-weight: 400; color: var(--muted-foreground); }

.choices { display: grid; grid-template-columns: repeat(3, 1fr); gap: 0.3rem; }

.choices button {
  min-width: 0;
  padding: 0.35rem 0;
  font-size: 0.8rem;
  background: #ffffff0a;
  border: 1px solid #ffffff12;
  box-shadow: none;
}

.choices button:enabled:hover { background: #ffffff1a; }
.choices button[aria-pressed="true"]:enabled { color: var(--cream); background: #d8ac6c2e; border-color: var(--brass); }

.lamp-buttons { grid-template-columns: 2fr 2fr 3fr 3fr; }
.lamp-buttons button { color: var(--brass); background: none; border-color: var(--panel-edge); border-radius: 1rem; }

.dials { display: grid; gap: 0.6rem; }
.dials label { font-size: 0.8rem; }
.dial { display: grid; grid-template-columns: auto 1fr 2.8em; align-items: center; gap: 0.5rem; }
.dial input { min-width: 0; }
.dial output { text-align: right; color: var(--muted-foreground); }

.tools { display: flex; flex-wrap: wrap; gap: 0.2rem; }
.tools svg { width: 1.25rem; height: 1.25rem; }

.tools button {
  flex: 1;
  min-width: max-content;
  flex-direction: column;
  gap: 0.2rem;
  height: auto;
  padding: 0.5rem 0.25rem;
  font-size: 0.7rem;
}

/* Six tools don't fit in one row of a narrow toolbox. */
@container (max-width: 17rem) {
  .tools button { flex-basis: 30%; padding-block: 0.25rem; }
}

/* The longest label gets the spare column. */
.designs button:last-child { grid-column: span 2; }

.options { display: flex; align-items: center; justify-content: center; gap: 0.4rem; height: 2.25rem; }
.options .choices { flex: 1; }

.swatch {
  flex: 0 1 1.9rem;
  min-width: 0;
  min-height: 0;
  height: auto;
  aspect-ratio: 1;
  padding: 0;
  border: 0;
  border-radius: 50%;
  background: radial-gradient(circle at 35% 30%, #fff7, transparent 45%), var(--wax);
}

.swatch[aria-pressed="true"] { box-shadow: 0 0 0 2px #130f1e, 0 0 0 3.5px var(--cream); }

.wax-plain { --wax: #d9cdbd; }
.wax-rose { --wax: #f23a72; }
.wax-ember { --wax: #f5802a; }
.wax-gold { --wax: #f2c632; }
.wax-jade { --wax: #38cf82; }
.wax-azure { --wax: #28a8f2; }
.wax-violet { --wax: #a24df0; }

.jars { display: grid; gap: 0.2rem; font-size: 0.8rem; }
.jars .dial { grid-template-columns: 3em 1fr 2.8em; text-transform: capitalize; }
.jars p { margin: 0.2rem 0 0; color: var(--muted-foreground); }
.level { height: 0.4rem; border-radius: 1rem; background: #ffffff14; overflow: hidden; }
.level div { height: 100%; background: var(--wax); transition: width 0.3s; }

/* The shelf */

:is(.keep, .shelf) { background: #171223; border: 1px solid var(--panel-edge); }
.keep h2 { margin-bottom: 1rem; }

.shelf[open] {
  display: flex;
  flex-direction: column;
  gap: 0;
  width: min(56rem, 100vw - 1rem);
  max-width: none;
  max-height: calc(100dvh - 1rem);
  padding: 0;
  overflow: hidden;
}

.shelf > * { margin: 0; }
.shelf header { display: flex; align-items: center; gap: 0.8rem; padding: 0.7rem 0.7rem 0.7rem 1.2rem; border-bottom: 3px solid var(--brass); }
.shelf header h2 { font-size: 1.4rem; }
.shelf header p { margin: 0; color: var(--muted-foreground); }
.shelf header button { margin-left: auto; }

.shelf footer { display: flex; flex-wrap: wrap; justify-content: center; gap: 0.5rem; padding: 0.7rem; border-top: 1px solid var(--panel-edge); }

/* Each row of lamps stands on a plank that runs from wall to wall. */
.cabinet {
  --picture: 11rem;
  --plank: 2.8rem;
  --row: calc(var(--picture) + var(--plank));
  min-height: var(--row);
  overflow-y: auto;
  outline: none;
  background:
    linear-gradient(
      #0009, #0000 2.5rem, #0000 calc(var(--picture) - 0.9rem),
      #3a2019 calc(var(--picture) - 0.9rem), #6b402c var(--picture),
      #8d5c3a var(--picture), #45261b calc(var(--picture) + 2px), #2c1813
    ) 0 0 / 100% var(--row) local,
    #1b1429;
}

.cabinet > p { margin: 0; padding: 3.5rem 2rem 0; font: italic 1.05rem/1.5 var(--font-heading); text-align: center; color: #c9b79f; }
.cabinet ul { display: grid; grid-template-columns: repeat(6, minmax(0, 1fr)); margin: 0; padding: 0 0.4rem; list-style: none; }
.cabinet li { position: relative; margin: 0; }

.stand { display: grid; grid-template: var(--picture) var(--plank) / minmax(0, 1fr); place-items: center; gap: 0; width: 100%; height: auto; padding: 0; }
button.stand { background: none; border-radius: 0.4rem; outline-offset: -2px; }
button.stand:is(:hover, :focus-visible) { background: radial-gradient(closest-side, #d8ac6c33, #0000); }

.stand .name {
  grid-row: 2;
  max-width: calc(100% - 0.5rem);
  display: -webkit-box;
  -webkit-box-orient: vertical;
  -webkit-line-clamp: 2;
  padding: 0 0.5rem;
  border-block: 0.2rem solid #0000;
  overflow: hidden;
  overflow-wrap: anywhere;
  white-space: normal;
  font: 0.85rem/1.1 var(--font-heading);
  text-align: center;
  color: #23150a;
  background: linear-gradient(#ecc98f, #bd8f4e) border-box;
  border-radius: 0.2rem;
  box-shadow: 0 1px 2px black;
}

.paints { position: absolute; width: 0; height: 0; }
.stand .portrait { width: 100%; height: calc(100% - 1.2rem); align-self: end; margin-bottom: 0.35rem; overflow: visible; }
.portrait .rim { stroke: #8d93b8; stroke-width: 2.6; stroke-linejoin: round; }
.portrait ellipse { fill: var(--cream); }

.unreadable { display: grid; justify-items: center; gap: 0.4rem; color: var(--muted-foreground); }
.remove { position: absolute; inset: 0.2rem 0.2rem auto auto; color: var(--muted-foreground); }

@media (max-width: 760px) {
  .cabinet ul { grid-template-columns: repeat(3, minmax(0, 1fr)); }
  .cabinet { --picture: 7.6rem; }
}

/* On a phone or an upright tablet, the toolbox goes under the lamp and its ribbon. */

@media (max-width: 900px) and (orientation: portrait), (max-width: 560px) {
  .workshop { display: grid; grid-template: minmax(0, 1fr) auto 14rem / minmax(0, 1fr) 8rem; }
  #lamp, .family, .hint, .toolbox { position: static; width: 100%; max-height: none; }
  .family { grid-area: 1 / 2; position: relative; inset: auto; }
  .legend { top: 35%; font-size: 0.8rem; }
  .family header { padding-top: 0.5rem; }
  .family .dial { grid-template-columns: 1fr auto; gap: 0; text-align: left; }
  .family input { grid-area: 2 / 1 / 3 / 3; }
  .hint { grid-area: 2 / 1 / 3 / 3; height: 2.9rem; padding: 0.25rem 1rem; font-size: 0.8rem; }
  .toolbox { grid-area: 3 / 1 / 4 / 3; gap: 0.5rem; padding: 0.6rem 1rem; border-radius: 0.9rem 0.9rem 0 0; }
  .toolbox h1 { font-size: 1rem; }
}
