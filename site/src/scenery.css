.scenery {
  --shaded: #17382f;
  --leaves: #275239;
  --sunlit: #5d8142;
  --wood: #2e201d;
  --bark: #54392c;
  background: linear-gradient(#1d4160, #2f6878 42%, #6e8b80 68%, #e6b673 84%);
  /* The board over it keeps its square corners, so that a ring in one shows whole. */
  border-radius: 0.8rem;
  overflow: hidden;
}
.scenery.birch { --shaded: #3f4528; --leaves: #77722d; --sunlit: #c9a53e; --wood: #cbc3b2; --bark: #37302e; }
.scenery.pine { --shaded: #0f2d2e; --leaves: #1a4640; --sunlit: #43745a; --wood: #3d2420; --bark: #6b3d2b; }

.scenery, .sunset, .night, .woods { position: absolute; inset: 0; width: 100%; height: 100%; }

.sunset {
  background: linear-gradient(#25305c, #54436f 42%, #a85f68 68%, #f29b5c 84%);
  opacity: calc(var(--gloom) * 2);
  transition: opacity 1.5s;
}

.night {
  background: linear-gradient(#090f28, #182150 45%, #3b3267 70%, #8a4c68 86%);
  opacity: calc(var(--gloom) * 2 - 1);
  transition: opacity 3s;
}
.stars { stroke: #dfe6ff; stroke-linecap: round; opacity: 0.55; }
.moon { fill: #f5efd2; }

.sun {
  position: absolute;
  left: 57%;
  top: 68%;
  width: 50%;
  aspect-ratio: 1;
  background: radial-gradient(closest-side, #ffe3a3 9%, #ffc87566 10%, #ffb86622 45%, transparent);
  translate: -50% calc(var(--gloom) * 30% - 50%);
  opacity: calc(1.5 - var(--gloom));
  transition: translate 2s, opacity 3s;
}

.woods {
  filter: brightness(calc(1 - var(--gloom) * 0.5)) saturate(calc(1 - var(--gloom) * 0.4));
  transition: filter 3s;
  will-change: filter;
}
.far { fill: #56696d; }
.middle { fill: #344f57; }
.near { fill: #1c333b; }
.shaded { fill: var(--shaded); }
.leaves, .bank { fill: var(--leaves); }
.sunlit { fill: var(--sunlit); }
/* Silk on the floor would be hard to see against the birches' gold. */
.birch .undergrowth { --leaves: #4a4e29; --sunlit: #77722d; }
.rims { fill: #e9b678; }
.limbs { fill: var(--wood); }
.bark { stroke: var(--bark); stroke-width: 2.2; stroke-linecap: round; }
