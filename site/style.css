@import "stet/look";

@palette { color: #f0c274; gray: cool }

:root {
  --font-heading: "Iowan Old Style", "Palatino Linotype", Palatino, Georgia, serif;
  --silk: #f6f3e8;
  --gold: #ffd98a;
  --ember: #ff8663;
  --lit: #8fe9ff;
}

:root, body { background: #0d141e; }

/* The picture is as large as it can be while the bars above and below it stay on the screen. */
main {
  width: min(100% - 1rem, max(54rem, (100dvh - 11.5rem) * 1100 / 660));
  min-height: 100dvh;
  margin-inline: auto;
  padding-block: 0.5rem;
  display: grid;
  grid-template-columns: minmax(0, 1fr);
  align-content: center;
  gap: 0.5rem;
  background: none;
}

.theater {
  --picture-width: calc((100dvh - var(--bars, 11.5rem)) * 1100 / 660);
  width: min(100%, var(--picture-width));
  justify-self: center;
  display: grid;
  grid-template-columns: minmax(0, 1fr);
  align-items: center;
  gap: 0.5rem;
}

/* The bars take more rows in a narrower window. */
@media (max-width: 54rem) and (orientation: landscape) { .theater { --bars: 15.5rem; } }
@media (max-width: 48rem) and (orientation: landscape) { .theater { --bars: 18.5rem; } }

/* The evening's count goes under the picture, or beside it in a wide window. There the picture
   only shrinks if the window's margins aren't enough. */
@media (min-width: 56rem) {
  .theater:has(.report) {
    width: min(100vw - 2rem, var(--picture-width) + 17rem);
    grid-template-columns: minmax(0, 1fr) 16.5rem;
  }
}

.stage {
  position: relative;
  aspect-ratio: 1100 / 660;
  user-select: none;
}

main > header { display: flex; flex-wrap: wrap; align-items: center; gap: 0.5rem 1rem; }
hgroup { flex: 1; gap: 0; }
hgroup p { margin: 0; font-size: 0.8rem; color: #9aa9bf; }
h1 { font-size: clamp(1.15rem, 2.2vw, 1.55rem); font-style: italic; font-weight: 400; letter-spacing: 0; white-space: nowrap; }

.message { margin: 0; min-height: 1lh; text-align: center; font: italic 1.08rem / 1.4 var(--font-heading); color: var(--gold); }

dialog.roomy { width: min(50rem, 100% - 1rem); max-width: none; background: #131c2b; }
dialog.roomy h2 { font: italic 1.5rem var(--font-heading); letter-spacing: 0; }
.tools { display: flex; }

@media (max-width: 54rem) {
  main { align-content: start; }
  main > header .gauges { order: 1; width: 100%; }
  main > header { column-gap: 0; }
  .message { min-height: 3lh; align-content: center; }
}

@media (max-width: 54rem) and (orientation: portrait) { main { grid-template-rows: auto auto auto 1fr; } }

/* A phone on its side has the picture and the line on the left, and the rest beside them. The line
   has all of the room under the picture, so nothing moves when it gets longer. */
@media (max-height: 36rem) and (orientation: landscape) {
  main {
    --picture-width: min((100dvh - 1rem - var(--line-room, 2.75rem)) * 1100 / 660, max(51vw, 100vw - 19.5rem));
    width: calc(100% - 1rem);
    grid-template:
      "picture header" auto
      "picture count" auto
      "picture controls" 1fr
      "line controls" calc(100dvh - 1rem - var(--picture-width) * 660 / 1100)
      / var(--picture-width) minmax(0, 26rem);
    justify-content: center;
    gap: 0 0.5rem;
  }

  main > header { grid-area: header; gap: 0.15rem 0; margin-bottom: 0.4rem; }
  main > header .gauges { order: 1; width: 100%; }
  main > header .wide-only { display: none; }
  hgroup { min-width: 0; }
  hgroup p { font-size: 0.7rem; line-height: 1.2; }
  h1 { font-size: min(1rem, 2.6vw); }

  .theater { display: contents; }
  .theater > .stage { grid-area: picture; align-self: start; }
  .theater > .report { grid-area: count; margin-bottom: 0.5rem; }
  .message { grid-area: line; min-height: 0; align-content: center; font-size: 0.92rem; line-height: 1.25; }
}

/* Where two rows of the line would leave the picture under half the width, it has one long row. */
@media (max-height: 36rem) and (min-width: 50rem) and (min-aspect-ratio: 8 / 3) {
  main { --line-room: 1.4rem; grid-template-areas: "picture header" "picture count" "picture controls" "line line"; }
}
