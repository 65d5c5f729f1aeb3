@import "stet/look";

@palette { color: #f0c274; gray: cool }

:root {
  --font-heading: "Iowan Old Style", "Palatino Linotype", Palatino, Georgia, serif;
  --silk: #f6f3e8;
  --gold: #ffd98a;
  --ember: #ff8663;
  --lit: #8fe9ff;
}

:root, body { background: #0d141e; }

/* The page has three layouts. Style sheets can't share a media condition, so each sheet that needs
   one of these two repeats it word for word, and layout.tests checks that they match.

   An upright phone      (max-width: 54rem) and (orientation: portrait)
   A phone on its side   (max-height: 36rem) and (orientation: landscape)

   Any other window has the figures above the picture, and the line and the controls below it. They
   need 54rem to take one row each. */

/* The picture is as large as it can be while the bars above and below it stay on the screen.
   --bars is their height with the gaps, rounded up. Here that's one row each of figures and
   controls, and two of the line. */
main {
  --bars: 11.5rem;
  --picture-width: calc((100dvh - var(--bars)) * 1100 / 660);
  width: min(100% - 1rem, max(54rem, var(--picture-width)));
  min-height: 100dvh;
  margin-inline: auto;
  padding-block: 0.5rem;
  display: grid;
  grid-template-columns: minmax(0, 1fr);
  align-content: center;
  gap: 0.5rem;
  background: none;
}

.theater {
  width: min(100%, var(--picture-width));
  justify-self: center;
  display: grid;
  grid-template-columns: minmax(0, 1fr);
  align-items: center;
  gap: 0.5rem;
}

/* In a narrower window the figures go under the title, and the line has three rows. */
@media (max-width: 54rem) and (orientation: landscape) { main { --bars: 15.5rem; } }

/* In one that's narrower still, the buttons go under the sliders too. */
@media (max-width: 48rem) and (orientation: landscape) { main { --bars: 18.5rem; } }

/* The evening's count goes under the picture, or beside it in a wide window. There the picture
   only shrinks if the window's margins aren't enough. */
@media (min-width: 56rem) {
  .theater:has(.report) {
    --count-width: 16.5rem;
    width: min(100vw - 2rem, var(--picture-width) + 0.5rem + var(--count-width));
    grid-template-columns: minmax(0, 1fr) var(--count-width);
  }
}

.stage {
  position: relative;
  aspect-ratio: 1100 / 660;
  user-select: none;
}

main > header { display: flex; flex-wrap: wrap; align-items: center; gap: 0.5rem 1rem; }
hgroup { flex: 1; gap: 0; }
hgroup p { margin: 0; font-size: 0.8rem; color: #9aa9bf; }
h1 { font-size: clamp(1.15rem, 2.2vw, 1.55rem); font-style: italic; font-weight: 400; letter-spacing: 0; white-space: nowrap; }

.message { margin: 0; min-height: 1lh; text-align: center; font: italic 1.08rem / 1.4 var(--font-heading); color: var(--gold); }

dialog.roomy { width: min(50rem, 100% - 1rem); max-width: none; background: #131c2b; }
dialog.roomy h2 { font: italic 1.5rem var(--font-heading); letter-spacing: 0; }
.tools { display: flex; }

@media (max-width: 54rem) {
  main { align-content: start; }
  main > header .gauges { order: 1; width: 100%; }
  main > header { column-gap: 0; }
  .message { min-height: 3lh; align-content: center; }
}

/* An upright phone gives the controls all of the height that's left. */
@media (max-width: 54rem) and (orientation: portrait) { main { grid-template-rows: auto auto auto 1fr; } }

/* A phone on its side has the picture and the line on the left, and the rest beside them. The line
   has all of the room under the picture, so nothing moves when it gets longer. */
@media (max-height: 36rem) and (orientation: landscape) {
  main {
    /* The picture leaves room under it for two rows of the line, and 1rem of padding. */
    --line-room: 2.75rem;
    --widest-by-height: calc((100dvh - 1rem - var(--line-room)) * 1100 / 660);
    /* It leaves 18rem beside it for the figures and the controls, and 1.5rem of margins and gap. */
    --widest-by-width: calc(100vw - 18rem - 1.5rem);
    /* But they give way if need be, so that it has over half of the window however that's rounded. */
    --over-half: 51vw;
    --picture-width: min(var(--widest-by-height), max(var(--over-half), var(--widest-by-width)));
    width: calc(100% - 1rem);
    grid-template:
      "picture header" auto
      "picture count" auto
      "picture controls" 1fr
      "line controls" calc(100dvh - 1rem - var(--picture-width) * 660 / 1100)
      / var(--picture-width) minmax(0, 26rem);
    justify-content: center;
    gap: 0 0.5rem;
  }

  main > header { grid-area: header; gap: 0.15rem 0; margin-bottom: 0.4rem; }
  main > header .gauges { order: 1; width: 100%; }
  main > header .wide-only { display: none; }
  hgroup { min-width: 0; }
  hgroup p { font-size: 0.7rem; line-height: 1.2; }
  h1 { font-size: min(1rem, 2.6vw); }

  .theater { display: contents; }
  .theater > .stage { grid-area: picture; align-self: start; }
  .theater > .report { grid-area: count; margin-bottom: 0.5rem; }
  .message { grid-area: line; min-height: 0; align-content: center; font-size: 0.92rem; line-height: 1.25; }
}

/* Where two rows of the line would leave the picture under half the width, it has one long row. */
@media (max-height: 36rem) and (min-width: 50rem) and (min-aspect-ratio: 8 / 3) {
  main { --line-room: 1.4rem; grid-template-areas: "picture header" "picture count" "picture controls" "line line"; }
}
