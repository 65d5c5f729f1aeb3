fieldset { display: flex; flex-flow: row wrap; align-items: center; gap: 0.6rem 1.5rem; margin: 0; padding: 0; border: 0; }

/* These two take turns in one place, and are one size so that nothing else moves. */
.sliders, .jobs { flex: 99 1 22rem; display: flex; align-items: center; min-height: 2.75rem; }
.sliders { gap: 1.5rem; }
.jobs { gap: 0.5rem; }
.jobs button { padding-inline: 0.45rem; }

label { flex: 1; gap: 0; font-size: 0.85rem; color: #9aa9bf; }
b { color: var(--silk); font-variant-numeric: tabular-nums; }
input { width: 100%; }
.buttons { flex: auto; display: flex; flex-wrap: wrap; gap: 0.5rem; }
.buttons button { flex: auto; }
button[aria-pressed="true"] { background: var(--lit); color: #0d141e; }

/* On a phone, whichever way up, the controls are a grid that fills the room that they're given.
   Each phone's condition has to match the one in style.css. */
@media (max-width: 54rem) and (orientation: portrait), (max-height: 36rem) and (orientation: landscape) {
  fieldset { display: grid; grid-template-columns: minmax(0, 1fr); }
  .sliders, .jobs, .buttons { align-self: stretch; }
  .jobs { display: grid; grid-template: 2.25rem 1fr / repeat(4, 1fr); }
  .jobs button { white-space: normal; }
  .jobs :global(.summary) { grid-column: 1 / -1; text-align: center; }
  .buttons { display: grid; grid-template-columns: 1fr 1fr; }
  button { height: 100%; }
  input { height: 2.75rem; }
}

/* An upright phone has room under the picture for finger-sized buttons, which are 2.75rem. */
@media (max-width: 54rem) and (orientation: portrait) {
  fieldset { grid-template-rows: minmax(5.5rem, 1fr) minmax(6rem, 1.3fr); gap: 0.5rem; max-height: 24rem; }
  .jobs :global(.summary) { font-size: 0.9rem; }
  button { min-height: 2.75rem; font-size: 1rem; }
}

/* A phone on its side has less room, beside the picture, so they're closer together. */
@media (max-height: 36rem) and (orientation: landscape) {
  fieldset { grid-area: controls; grid-template-rows: minmax(5.5rem, 1fr) minmax(5rem, 1fr); gap: 0.4rem; max-height: 18rem; }
  .sliders { gap: 0.75rem; }
  .jobs, .buttons { gap: 0.4rem; }
  .jobs button { padding-inline: 0.2rem; }
  button { padding-inline: 0.45rem; }
}
