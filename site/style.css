@import "stet/look";

@palette { color: #5b7cfa; gray: cool }

:root {
  --font-size: 14px;
  /* No advertiser has this color, so it always means that rivals share the screen. */
  --alarm: #ffcb2e;
}

.top { padding: 0.6rem 1.25rem; border-bottom: 1px solid var(--border); }
.top h1 { display: flex; align-items: center; gap: 0.5rem; margin: 0 1rem 0 0; font-size: 1.1rem; }
.top h1 svg { color: var(--primary-text); }

.desk { display: grid; grid-template: auto 1fr / minmax(0, 1fr) 25rem; align-items: start; }

/* The playlists stay in reach while the rest scrolls. */
.setup {
  position: sticky;
  top: 0;
  grid-area: 1 / 2 / 3;
  height: 100dvh;
  padding: 0.6rem 1rem;
  overflow-y: auto;
  border-left: 1px solid var(--border);
}

.stage {
  display: grid;
  grid-template-columns: minmax(0, 1fr);
  gap: 0.8rem;
  padding: 1.1rem 1.25rem;
}

/* The preview grows only as far as leaves the timeline in sight. */
.monitor {
  display: grid;
  grid-template-columns: minmax(0, max(36rem, (100dvh - 33.5rem) * 16 / 9)) minmax(17rem, 1fr);
  gap: 1.25rem;
}

.clock {
  width: 6.6rem;
  font-size: 1.15rem;
  font-weight: 600;
  font-variant-numeric: tabular-nums;
  text-align: center;
}

[role="tabpanel"] { margin-top: 0; padding-top: 0.7rem; }
.swatch { display: inline-block; flex: none; width: 0.8rem; height: 0.8rem; border-radius: 3px; }

/* The screen and its areas. */
.screen {
  position: relative;
  container-type: inline-size;
  align-self: start;
  width: 100%;
  aspect-ratio: 16 / 9;
  overflow: hidden;
  border: 6px solid black;
  border-radius: 10px;
  background: black;
  box-shadow: 0 0 0 1px #ffffff26, 0 12px 32px #0008;
}

.area {
  position: absolute;
  display: grid;
  place-items: center;
  outline: 1px solid black;
  background: #12151d;
}

.at-main { inset: 0 28% 13% 0; }
.at-sidebar { inset: 0 0 13% 72%; }
.at-ticker { inset: 87% 0 0; }
.at-takeover { inset: 0; }
.with-ticker .at-takeover { bottom: 13%; --fit: 0.87; }

@media (max-width: 1100px) {
  .desk { display: block; }
  .setup { position: static; height: auto; border-left: 0; }
}

@media (max-width: 720px) {
  .monitor { display: contents; }
  .top h1 { margin-right: auto; }
  .top .end, .transport .end { --gap: 0px; flex-basis: 100%; justify-content: space-between; }
}
