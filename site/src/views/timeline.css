.timeline { display: grid; gap: 0.8rem; }
p { margin: 0; font-size: 0.85rem; }

.strip { display: grid; grid-template-columns: 5.8rem minmax(0, 1fr); }
.lanes { position: relative; display: grid; grid-template: var(--rows) / minmax(0, 1fr); gap: 3px; }
.whole-day { --rows: 18px 13px 28px 28px 28px 13px; }
.close-up { --rows: 18px 21px 21px 21px 21px 13px; }

.names { align-items: center; font-size: 0.82rem; line-height: 1; color: var(--muted-foreground); }
h2 { margin: 0; font-size: 0.88rem; line-height: 1; color: var(--foreground); }

.ruler { position: relative; overflow: hidden; }

.ruler span {
  position: absolute;
  padding-left: 4px;
  border-left: 1px solid var(--input);
  font-size: 0.78rem;
  color: var(--muted-foreground);
}

.lane {
  position: relative;
  width: 100%;
  height: 100%;
  overflow: hidden;
  border-radius: 3px;
  background: #ffffff0d;
}

rect { fill: var(--tint); shape-rendering: crispEdges; }

/* The outline keeps a mark in sight when it's much less than a pixel wide. */
.marks {
  fill: var(--tint);
  stroke: var(--tint);
  stroke-width: 3px;
  vector-effect: non-scaling-stroke;
}

[data-lane="rivals"] { --tint: var(--alarm); }
[data-lane="rivals"] .marks { stroke-width: 1px; }

.playhead {
  position: absolute;
  top: 16px;
  bottom: -3px;
  width: 2px;
  margin-left: -1px;
  background: white;
  box-shadow: 0 0 0 1px #0009;
  pointer-events: none;
}

.playhead::before {
  content: "";
  position: absolute;
  top: -2px;
  left: -5px;
  border: 6px solid transparent;
  border-top: 7px solid white;
}

/* The browser's own slider lies unseen over the whole day, and brings its keys and its touch. */
input {
  position: absolute;
  inset: 0;
  width: 100%;
  height: 100%;
  margin: 0;
  padding: 0;
  opacity: 0;
  appearance: none;
  cursor: ew-resize;
}

input::-webkit-slider-thumb { width: 1px; height: 140px; border: 0; appearance: none; }
input::-moz-range-thumb { width: 1px; border: 0; }

.lanes:has(input:focus-visible) {
  outline: 2px solid var(--ring);
  outline-offset: 3px;
  border-radius: 3px;
}

.film { cursor: grab; user-select: none; touch-action: pan-y; }
.film:active { cursor: grabbing; }

.block {
  position: absolute;
  inset-block: 0;
  overflow: hidden;
  border-radius: 3px;
  font-size: 0.78rem;
  line-height: 21px;
  text-indent: 5px;
  white-space: nowrap;
  color: white;
  background-color: var(--tint);
  border-right: 2px solid var(--background);
}

.interrupted { background-image: repeating-linear-gradient(135deg, #0000 0 4px, #0007 4px 8px); }

@media (max-width: 720px) {
  .strip { grid-template-columns: 5.2rem minmax(0, 1fr); }
  .whole-day .ruler span:not(:nth-child(3n + 1)) { display: none; }
}
