@import "stet/look";
@palette { color: #f5b56b; gray: cool }

:root { --radius: 0.7rem; --font-size: 15px; }
html, body { margin: 0; height: 100%; overflow: hidden; background: #03040c; }

/* The picture fills the window, and everything else floats over it and lets touches through. */
main > canvas { position: fixed; inset: 0; z-index: -1; width: 100%; height: 100%; touch-action: none; }
main {
  position: fixed;
  inset: 0;
  display: flex;
  flex-direction: column;
  gap: 0.75rem;
  padding: 1rem 1.25rem;
  --popover: #14152b;
  --card: #14152b;
  --secondary: #262848;
  color: #f1ecfa;
  background: none;
  pointer-events: none;
  user-select: none;
}
main > canvas { cursor: grab; }
main > canvas.smudging { cursor: crosshair; }
/* This marks where Space will touch. */
.crosshair { display: none; position: fixed; inset: calc(50% - 0.7rem); border: 2px solid #ffe3bd; border-radius: 50%; }
canvas:focus-visible + .crosshair { display: block; }
canvas, .panel, .help, .tries, .floating-panel, dialog { pointer-events: auto; }

main > header {
  display: flex;
  justify-content: space-between;
  gap: 1rem;
  margin: -1rem -1.25rem -1.5rem;
  padding: 1rem 1.25rem 2rem;
  background: linear-gradient(#03040ce6, #03040ca0 55%, transparent);
  text-shadow: 0 0 0.5rem #03040c;
}
h1 { margin: 0; font: 400 1.7rem/1.3 Georgia, "Times New Roman", serif; color: #ffe3bd; }
hgroup { flex: 1; }
hgroup p { margin: 0; color: #d5d0ea; }

.census { display: flex; gap: 1.5rem; margin: 0; }
.census div { display: flex; flex-direction: column-reverse; justify-content: flex-end; min-width: 2.6rem; }
.census dt { font-size: 0.8rem; color: #b9b3d4; }
.census dd { margin: 0; font-size: 1.3rem; line-height: 1.3; font-variant-numeric: tabular-nums; }

.tries, .tries ~ .help { flex: none; align-self: flex-start; margin-top: 0.5rem; }
/* It keeps its place, so that nothing moves under the finger that ends the tour. */
main:has(.touring) .tries { visibility: hidden; }
.try-list { text-shadow: none; }
.try-list [role="menuitem"] { gap: 0.8rem; height: auto; padding: 0.3rem 0.5rem; }
.try-list canvas { width: 8rem; height: 4rem; border-radius: 0.4rem; }
.try-list .which, .try-list .how-well { display: grid; line-height: 1.3; }
.try-list .which small { color: #b9b3d4; }
.try-list .how-well { justify-items: end; margin-left: auto; font-variant-numeric: tabular-nums; }

main > footer {
  display: flex;
  flex-wrap: wrap-reverse;
  justify-content: space-between;
  gap: 0.5rem;
  margin-top: auto;
}
.panel {
  display: flex;
  align-items: center;
  gap: 0.4rem;
  padding: 0.45rem;
  border: 1px solid #ffffff22;
  border-radius: 1rem;
  background: #0a0b1ce6;
}
dialog p { color: #e4e0f4; }
/* Close has the focus, and would scroll a long help past its title if it weren't always in sight. */
dialog > footer { position: sticky; bottom: -1.5rem; margin-bottom: -1.5rem; padding-block: 0.5rem 1.5rem; background: inherit; }
.touring { margin: 0; padding-inline: 1.2rem; color: #ffd59e; }
.apology { margin: auto; padding: 1rem 1.5rem; }

.timeline { flex: 0 1 41rem; min-width: 0; }
.timeline .primary { flex: none; width: 9.8rem; white-space: nowrap; }
.timeline input { flex: 1; min-width: 3rem; margin-inline: 0.4rem; }
/* It only takes room that's spare, so that choosing a gravity can't send the tools to another row. */
.timeline:has(.badge) { flex-grow: 1; max-width: 48rem; }
.timeline:has(.badge):has(+ .touring) { flex-basis: 48rem; }
.timeline .badge { flex: none; font-size: 0.85rem; color: #ffd59e; background: #f5b56b26; }
.age { display: grid; flex: none; width: 9.5rem; margin: 0; line-height: 1.2; white-space: nowrap; }
.age b { font-weight: 500; font-variant-numeric: tabular-nums; }

.toolbox { flex-wrap: wrap; justify-content: center; gap: 0.15rem; }
.toolbox [aria-pressed="true"] { color: #ffd59e; background: #f5b56b26; }
.gravity { display: flex; align-items: center; gap: 0.5rem; margin-left: 0.5rem; }
.gravity > span { font-size: 0.85rem; color: #b9b3d4; }

.knot {
  flex-direction: column;
  align-items: stretch;
  align-self: flex-end;
  gap: 0.6rem;
  width: 19rem;
  padding: 0.8rem 1rem;
  overflow: auto;
}
.knot > * { flex: none; margin: 0; }
.knot header { display: flex; align-items: center; justify-content: space-between; }
.knot h2 { margin: 0; font: 400 1.4rem Georgia, "Times New Roman", serif; color: #5cf2d0; }
.knot figcaption { display: flex; justify-content: space-between; font-size: 0.8rem; color: #b9b3d4; }
.rivers { display: block; width: 100%; }
.rivers polygon { fill: currentColor; stroke: currentColor; stroke-linejoin: round; }
.knot small { color: #b9b3d4; }

@media (max-width: 40rem) {
  .knot { gap: 0.3rem; width: 100%; padding-block: 0.5rem; font-size: 0.85rem; }
  /* A card takes the heading's place, apart from the caption about a shape, and the tries. */
  .knot small, main:has(.knot) :is(h1, .census, .help, header:not(.has-shape) hgroup) { display: none; }
  main:has(.knot) > header:not(.has-shape, :has(.tries, dialog)) { display: none; }
  main:has(.knot) > header { align-items: center; background: linear-gradient(#03040ce6 70%, transparent); }
  main:has(.knot) hgroup { flex-basis: 0; font-size: 0.85rem; }
  .tries { margin: 0 0 0 auto; }
  /* The top corner is the one place that no shape reaches. */
  main:not(:has(.knot)) .tries { position: absolute; top: 0.7rem; right: 1.25rem; }
  header:has(.tries) h1 { margin-right: 5rem; }
  .rivers { max-height: 3.5rem; }
  h1 { font-size: 1.25rem; }
  main > header { flex-wrap: wrap; gap: 0.4rem; }
  hgroup { flex-basis: 100%; }
  /* With their icons above their names, the tools take just two rows, and leave the mist clear. */
  .toolbox { flex: 1; justify-content: space-evenly; column-gap: 0; padding: 0.3rem 0.2rem; }
  .toolbox button { padding-inline: 0.3rem; font-size: 0.8rem; }
  .toolbox button.ghost { flex-direction: column; gap: 0.1rem; height: 2.75rem; padding-block: 0; line-height: 1.1; }
  .toolbox button.icon { width: 2.3rem; min-width: 0; }
  .gravity { margin: 0; }
  .gravity button { padding-inline: 0.45rem; }
  .timeline { flex-wrap: wrap; }
  .timeline input { order: 1; flex-basis: calc(100% - 9rem); }
  .timeline .badge { order: 1; }
  .age { flex: 1; width: 0; font-size: 0.8rem; }
  .age small { display: none; }
}

@media (max-width: 22rem) {
  main > footer { margin-inline: -1.25rem; }
}

/* On a phone's side, a second row of tools would cover the middle of the mist. */
@media (40rem < width <= 62rem) and (max-height: 30rem) {
  .toolbox button { padding-inline: 0.45rem; font-size: 0.85rem; }
  .toolbox button:not(.icon) svg { display: none; }
}
