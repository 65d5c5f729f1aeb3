dl { display: flex; justify-content: space-between; gap: clamp(0.5rem, 2vw, 1.6rem); margin: 0; }
dt { font-size: 0.68rem; letter-spacing: 0.1em; text-transform: uppercase; color: #9aa9bf; }
dd {
  display: flex;
  align-items: center;
  gap: 0.4rem;
  margin: 0;
  font: 1.15rem / 1.2 var(--font-heading);
  font-variant-numeric: lining-nums tabular-nums;
  white-space: nowrap;
}

.spool {
  display: flex;
  align-items: center;
  width: clamp(3rem, 8vw, 7rem);
  height: 1.2rem;
  border-inline: 3px solid #b98352;
  border-radius: 2px;
  background: linear-gradient(#6d4a2e, #6d4a2e) center / 100% 25% no-repeat;
}
.wound {
  height: 70%;
  background: repeating-linear-gradient(100deg, var(--silk) 0 2px, #9aa0a8 2px 3px);
  transition: width 0.6s;
}
.silk-left { min-width: 3ch; }
.wind { width: 5rem; }
.vane { display: flex; color: var(--gold); }
.supper { color: var(--gold); }

/* On a phone on its side, they share a narrow column with the controls. The condition has to match
   the one in style.css. */
@media (max-height: 36rem) and (orientation: landscape) {
  dl { gap: 0.4rem; }
  dt { letter-spacing: 0.04em; }
  dd { font-size: 1rem; }
  .spool { width: 2rem; }
  .wind { width: 4.25rem; }
}
