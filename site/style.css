@import "stet/look";

@palette { color: #f0c274; gray: cool }

:root {
  --font-heading: "Iowan Old Style", "Palatino Linotype", Palatino, Georgia, serif;
  --silk: #f6f3e8;
  --gold: #ffd98a;
  --ember: #ff8663;
}

body { background: #0d141e; }

/* The picture is as large as it can be while the bars above and below it stay on the screen. */
main {
  width: min(100% - 1rem, max(54rem, (100dvh - 11.5rem) * 1100 / 660));
  min-height: 100dvh;
  margin-inline: auto;
  padding-block: 0.5rem;
  display: grid;
  grid-template-columns: minmax(0, 1fr);
  align-content: center;
  gap: 0.5rem;
  background: none;
}

.stage {
  position: relative;
  aspect-ratio: 1100 / 660;
  border-radius: 0.8rem;
  overflow: hidden;
  user-select: none;
}
