/* A window's size makes two choices, each in its own part of this file. Sizes are in rem, of 16
   pixels each.

   The heading, the clock and the tools have one of three layouts:
     Narrow   up to 40 wide
     Short    wider than that, and up to 30 tall, or under 36 tall if it's no more than 68 wide
     Roomy    any other window, which gets just the rules that all three share

   The knot's card has one of three forms:
     Folded   up to 30 tall, or under 40 tall and up to 68 wide, or under 44 tall and up to 50 wide
     Compact  up to 40 wide, and too tall to be folded
     Full     any other window */

@import "stet/look";
@palette { color: #f5b56b; gray: cool }

/* ---- The page ---- */

:root { --radius: 0.7rem; --font-size: 15px; }
html, body { margin: 0; height: 100%; overflow: hidden; background: #03040c; }

/* The picture fills the window, and everything else floats over it and lets touches through. */
main {
  position: fixed;
  inset: 0;
  display: flex;
  flex-direction: column;
  gap: 0.75rem;
  padding: 1rem 1.25rem;
  --popover: #14152b;
  --card: #14152b;
  --secondary: #262848;
  color: #f1ecfa;
  background: none;
  pointer-events: none;
  user-select: none;
}
canvas, .panel, .help, .tries, .floating-panel, dialog { pointer-events: auto; }

main > canvas { position: fixed; inset: 0; z-index: -1; width: 100%; height: 100%; touch-action: none; cursor: grab; }
main > canvas.smudging { cursor: crosshair; }
/* This marks where Space will touch. */
.crosshair { display: none; position: fixed; inset: calc(50% - 0.7rem); border: 2px solid #ffe3bd; border-radius: 50%; }
canvas:focus-visible + .crosshair { display: block; }

.panel {
  display: flex;
  align-items: center;
  gap: 0.4rem;
  padding: 0.45rem;
  border: 1px solid #ffffff22;
  border-radius: 1rem;
  background: #0a0b1ce6;
}
.apology { margin: auto; padding: 1rem 1.5rem; }

/* ---- The help and the list of tries, in any window ---- */

dialog p { color: #e4e0f4; }
/* Close has the focus, and would scroll a long help past its title if it weren't always in sight. */
dialog > footer { position: sticky; bottom: -1.5rem; margin-bottom: -1.5rem; padding-block: 0.5rem 1.5rem; background: inherit; }

.try-list { text-shadow: none; }
.try-list [role="menuitem"] { gap: 0.8rem; height: auto; padding: 0.3rem 0.5rem; }
.try-list canvas { width: 8rem; height: 4rem; border-radius: 0.4rem; }
.try-list .which, .try-list .how-well { display: grid; line-height: 1.3; }
.try-list .which small { color: #b9b3d4; }
.try-list .how-well { justify-items: end; margin-left: auto; font-variant-numeric: tabular-nums; }

/* ---- The heading, the clock and the tools ---- */

main > header {
  display: flex;
  justify-content: space-between;
  gap: 1rem;
  margin: -1rem -1.25rem -1.5rem;
  padding: 1rem 1.25rem 2rem;
  background: linear-gradient(#03040ce6, #03040ca0 55%, transparent);
  text-shadow: 0 0 0.5rem #03040c;
}
h1 { margin: 0; font: 400 1.7rem/1.3 Georgia, "Times New Roman", serif; color: #ffe3bd; }
hgroup { flex: 1; }
hgroup p { margin: 0; color: #d5d0ea; }

.census { display: flex; gap: 1.5rem; margin: 0; }
.census div { display: flex; flex-direction: column-reverse; justify-content: flex-end; min-width: 2.6rem; }
.census dt { font-size: 0.8rem; color: #b9b3d4; }
.census dd { margin: 0; font-size: 1.3rem; line-height: 1.3; font-variant-numeric: tabular-nums; }

.tries, .tries ~ .help { flex: none; align-self: flex-start; margin-top: 0.5rem; }
/* It keeps its place, so that nothing moves under the finger that ends the tour. */
main:has(.touring) .tries { visibility: hidden; }

main > footer {
  display: flex;
  flex-wrap: wrap-reverse;
  justify-content: space-between;
  gap: 0.5rem;
  margin-top: auto;
}
.touring { margin: 0; padding-inline: 1.2rem; color: #ffd59e; }

.timeline { flex: 0 1 41rem; min-width: 0; }
.timeline .primary { flex: none; width: 9.8rem; white-space: nowrap; }
.timeline input { flex: 1; min-width: 3rem; margin-inline: 0.4rem; }
/* It only takes room that's spare, so that choosing a gravity can't send the tools to another row. */
.timeline:has(.badge) { flex-grow: 1; max-width: 48rem; }
.timeline:has(.badge):has(+ .touring) { flex-basis: 48rem; }
.timeline .badge { flex: none; font-size: 0.85rem; color: #ffd59e; background: #f5b56b26; }
.age { display: grid; flex: 0 1 9.5rem; margin: 0; line-height: 1.2; white-space: nowrap; }
.age b { font-weight: 500; font-variant-numeric: tabular-nums; }

.toolbox { flex-wrap: wrap; justify-content: center; gap: 0.15rem; }
.toolbox [aria-pressed="true"] { color: #ffd59e; background: #f5b56b26; }
.gravity { display: flex; align-items: center; gap: 0.5rem; margin-left: 0.5rem; }
.gravity > span { font-size: 0.85rem; color: #b9b3d4; }

/* Narrow, as on an upright phone. A row of the tools needs about 40rem even without their icons. */
@media (width <= 40rem) {
  main > header { flex-wrap: wrap; gap: 0.4rem; }
  h1 { font-size: 1.25rem; }
  hgroup { flex-basis: 100%; }
  .tries { margin: 0; }
  /* The top corner is the one place that no shape reaches. */
  main:not(:has(.knot)) .tries { position: absolute; top: 0.3rem; right: 1.25rem; }
  header:has(.tries) h1 { margin-right: 5rem; }

  /* The heading gives its place to a card, apart from the caption about a shape, and the buttons. */
  main:has(.knot) :is(h1, .census, header:not(.has-shape) hgroup) { display: none; }
  main:has(.knot) > header { align-items: center; justify-content: end; background: linear-gradient(#03040ce6 70%, transparent); }
  main:has(.knot) hgroup { flex-basis: 0; font-size: 0.85rem; }
  main:has(.knot) .help { align-self: flex-start; margin: 0; }

  .timeline { flex-wrap: wrap; column-gap: 0.2rem; }
  .timeline .primary { width: 8.1rem; padding-inline: 0; font-size: 0.9rem; }
  .timeline input { order: 1; flex-basis: calc(100% - 9rem); }
  .timeline .badge { order: 1; }
  .age { flex: 1; width: 0; margin-left: 0.2rem; font-size: 0.8rem; white-space: normal; }
  .age small { display: none; }

  /* With their icons above their names, the tools take just two rows, and leave the mist clear. */
  .toolbox { flex: 1; justify-content: space-evenly; column-gap: 0; padding: 0.3rem 0.2rem; }
  .toolbox button { padding-inline: 0.3rem; font-size: 0.8rem; }
  .toolbox button.ghost { flex-direction: column; gap: 0.1rem; height: 2.75rem; padding-block: 0; line-height: 1.1; }
  .toolbox button.icon { width: 2.3rem; min-width: 0; }
  .gravity { margin: 0; }
  .gravity button { padding-inline: 0.45rem; }

  /* Those two rows need nearly 20rem, so on the narrowest phones they take the margins too. */
  @media (width <= 22rem) {
    main > footer { margin-inline: -1.25rem; }
  }
}

/* Short, as on a phone's side, where the roomy layout would leave too little of the mist. It takes
   about 16rem of the height, and up to 25rem as the window narrows and the caption and tools wrap. */
@media (width > 40rem) and (height <= 30rem), (40rem < width <= 68rem) and (height < 36rem) {
  main { gap: 0.4rem; padding: 0.4rem 0.6rem; }
  main > header { gap: 0.6rem; margin: -0.4rem -0.6rem -1.2rem; padding: 0.4rem 0.6rem 1.2rem; }
  h1 { font-size: 1.15rem; }
  hgroup p { font-size: 0.85rem; line-height: 1.3; }
  .census { gap: 0.9rem; }
  .census dd { font-size: 1rem; }
  .tries, .tries ~ .help { margin-top: 0; }

  main > footer { gap: 0.3rem; }
  footer > .panel:not(.touring) { padding: 0.25rem; }

  /* With their icons, a row of the tools needs about 65rem on a touch screen. */
  @media (width <= 68rem) {
    .toolbox button { padding-inline: 0.35rem; font-size: 0.8rem; }
    .toolbox button:not(.icon) svg { display: none; }
    .gravity { gap: 0.3rem; margin-left: 0.2rem; }
  }
}

/* ---- The knot's card ---- */

.knot {
  flex-direction: column;
  align-items: stretch;
  align-self: flex-end;
  gap: 0.6rem;
  width: 19rem;
  min-height: 0;
  padding: 0.8rem 1rem;
}
.knot > *, .story > * { flex: none; margin: 0; }
.knot header { display: flex; align-items: center; justify-content: space-between; }
.knot h2 { margin: 0; font: 400 1.4rem Georgia, "Times New Roman", serif; color: #5cf2d0; }
.unfold { display: none; }
/* Short of room, it's the story that scrolls, so that the name and the buttons stay in sight. */
.knot .story { display: flex; flex: 0 1 auto; flex-direction: column; gap: inherit; overflow: auto; }
.rivers { display: block; width: 100%; }
.rivers polygon { fill: currentColor; stroke: currentColor; stroke-linejoin: round; }
.knot figcaption { display: flex; justify-content: space-between; font-size: 0.8rem; color: #b9b3d4; }
.knot small { color: #b9b3d4; }

/* A full card is about 22rem tall, and leaves the knot no room in these windows. The narrower the
   window, the less sky is beside the card, and the more rows the caption and the tools take. */
@media (width <= 40rem), (width <= 50rem) and (height < 44rem), (width <= 68rem) and (height < 40rem), (height <= 30rem) {
  .knot { font-size: 0.85rem; }
  .knot small { display: none; }
  .rivers { max-height: 3.5rem; }

  /* Compact. It lies across the top, with the sky below it. */
  @media (width <= 40rem) and (height >= 44rem) {
    .knot { gap: 0.3rem; width: 100%; padding-block: 0.5rem; }
  }

  /* Folded, in all the rest of these windows. It's one row, with its story below if that's opened. */
  @media (width > 40rem), (height < 44rem) {
    .knot { display: grid; grid-template: auto minmax(0, 1fr) / 1fr auto auto auto; gap: 0 0.2rem; padding: 0.3rem 0.3rem 0.3rem 0.8rem; }
    .knot header { display: contents; }
    .knot h2 { align-self: center; font-size: 1.2rem; }
    .knot button { align-self: center; }
    .replay { grid-area: 1 / 2; padding-inline: 0.6rem; }
    .unfold { display: inline-flex; grid-area: 1 / 3; }
    .let-go { grid-area: 1 / 4; }
    .knot .story { grid-area: 2 / 1 / 3 / -1; gap: 0.2rem; padding: 0.2rem 0.5rem 0 0; }
    .replay svg, .knot:not(.unfolded) .story { display: none; }

    /* It lies across a narrow window, and leaves a strip of the sky even when it's opened. */
    @media (width <= 40rem) {
      .knot { width: 100%; margin-bottom: 2.5rem; }
    }
  }
}
