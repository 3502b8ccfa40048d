.summary { display: grid; grid-template: auto minmax(0, 1fr) auto / minmax(0, 1fr); gap: 0.5rem; }

/* Beside the preview it takes the preview's height, and a long list scrolls. */
@media (min-width: 721px) {
  .summary { contain: size; min-height: 21rem; }
}

/* On a phone it goes last, so that the preview is in sight while you scrub. */
@media (max-width: 720px) {
  .summary { order: 1; }
}

.tile {
  display: grid;
  justify-content: stretch;
  gap: 0.1rem;
  width: 100%;
  padding: 0.55rem 0.8rem;
  line-height: 1.3;
  border-radius: var(--radius);
  text-align: start;
  background: #ffffff0d;
}

.tile:hover { background: var(--accent); }
.tile strong { display: flex; align-items: center; gap: 0.45rem; font-size: 1.35rem; }
.tile span { font-size: 0.88rem; color: var(--muted-foreground); }

.verdict {
  --tone: var(--alarm);
  color: var(--tone);
  background: color-mix(in oklab, var(--tone) 13%, transparent);
}

.verdict span { color: var(--foreground); }
.clear { --tone: #5fdc8f; }

.headlines { display: grid; gap: 3px; }

.warning-count {
  grid-template-columns: auto 1fr auto;
  align-items: center;
  gap: 0.5rem;
  padding-block: 0.35rem;
}

.findings { overflow-y: auto; }
ul { margin: 0; padding: 0; list-style: none; outline-offset: -2px; }
li { margin: 0; overflow-wrap: anywhere; }

.pair {
  position: relative;
  margin-bottom: 3px;
  padding: 0.35rem 2rem 0.35rem 0.8rem;
  outline-offset: -2px;
}

.pair :global(svg) {
  position: absolute;
  top: calc(50% - 0.5rem);
  right: 0.6rem;
  color: var(--muted-foreground);
}

.caution {
  display: grid;
  grid-template-columns: auto 1fr;
  align-items: center;
  gap: 0.5rem;
  padding: 0.4rem 0.8rem;
}

.totals { display: grid; grid-template-columns: 1fr 1fr; gap: 0.5rem; }
