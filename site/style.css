@import "stet/look";

@palette { color: #f0c274; gray: cool }

:root {
  --font-heading: "Iowan Old Style", "Palatino Linotype", Palatino, Georgia, serif;
  --silk: #f6f3e8;
  --gold: #ffd98a;
  --ember: #ff8663;
  --lit: #8fe9ff;
}

:root, body { background: #0d141e; }

/* The picture is as large as it can be while the bars above and below it stay on the screen. */
main {
  width: min(100% - 1rem, max(54rem, (100dvh - 11.5rem) * 1100 / 660));
  min-height: 100dvh;
  margin-inline: auto;
  padding-block: 0.5rem;
  display: grid;
  grid-template-columns: minmax(0, 1fr);
  align-content: center;
  gap: 0.5rem;
  background: none;
}

.theater {
  --picture-width: calc((100dvh - 11.5rem) * 1100 / 660);
  width: min(100%, var(--picture-width));
  justify-self: center;
  display: grid;
  grid-template-columns: minmax(0, 1fr);
  align-items: center;
  gap: 0.5rem;
}

/* A phone on its side has room for the picture alone. */
@media (max-height: 36rem) { .theater { --picture-width: calc((100dvh - 1rem) * 1100 / 660); } }

/* The evening's count goes under the picture, or beside it in a wide window. There the picture
   only shrinks if the window's margins aren't enough. */
@media (min-width: 56rem) {
  .theater:has(.report) {
    width: min(100vw - 2rem, var(--picture-width) + 17rem);
    grid-template-columns: minmax(0, 1fr) 16.5rem;
  }
}

.stage {
  position: relative;
  aspect-ratio: 1100 / 660;
  user-select: none;
}

main > header { display: flex; flex-wrap: wrap; align-items: center; gap: 0.5rem 1rem; }
hgroup { flex: 1; gap: 0; }
hgroup p { margin: 0; font-size: 0.8rem; color: #9aa9bf; }
h1 { font-size: clamp(1.15rem, 2.2vw, 1.55rem); font-style: italic; font-weight: 400; letter-spacing: 0; white-space: nowrap; }

.message { margin: 0; min-height: 1lh; text-align: center; font: italic 1.08rem / 1.4 var(--font-heading); color: var(--gold); }

dialog.roomy { width: min(50rem, 100% - 1rem); max-width: none; background: #131c2b; }
dialog.roomy h2 { font: italic 1.5rem var(--font-heading); letter-spacing: 0; }
.tools { display: flex; }

@media (max-width: 54rem) {
  main { align-content: start; }
  main > header .gauges { order: 1; width: 100%; }
  main > header { column-gap: 0; }
  .message { min-height: 3lh; align-content: center; }
}

@media (max-width: 54rem) and (orientation: portrait) { main { grid-template-rows: auto auto auto 1fr; } }
