/* Sizes are in hundredths of the whole screen's width, so a poster looks the same at any scale. */
.poster {
  position: absolute;
  inset: 0;
  display: flex;
  align-items: center;
  gap: 3cqw;
  padding: 5cqw;
  overflow: hidden;
  color: white;
  line-height: 1.15;
  background: linear-gradient(130deg, var(--tint), color-mix(in oklab, var(--tint) 55%, black));
}

.words { display: grid; gap: 1.4cqw; min-width: 0; overflow-wrap: anywhere; }
.shop { font-size: 2.1cqw; font-weight: 700; letter-spacing: 0.16em; text-transform: uppercase; }

strong {
  font-size: calc(var(--headline, 7cqw) * var(--shrink, 1));
  font-weight: 800;
  line-height: 1;
  letter-spacing: -0.03em;
}

.long { --shrink: 0.7; }
.detail { font-size: 2.6cqw; }

.art {
  --size: 19cqw;
  display: grid;
  flex: none;
  place-items: center;
  width: var(--size);
  height: var(--size);
  border-radius: 50%;
  color: var(--tint);
  background: #fffaf0;
  box-shadow: 0 0 0 calc(var(--size) * 0.14) #ffffff1f, 0 0 0 calc(var(--size) * 0.34) #ffffff0f;
}

.art :global(svg) { width: 56%; height: 56%; }

.for-main, .for-takeover { flex-direction: row-reverse; justify-content: space-between; }

/* Above the ticker, a takeover's words and picture shrink along with its height. */
.for-takeover { padding: 8cqw; }
.for-takeover strong { --headline: calc(10cqw * var(--fit, 1)); }
.for-takeover .detail { font-size: calc(3.4cqw * var(--fit, 1)); }
.for-takeover .art { --size: calc(27cqw * var(--fit, 1)); }

.for-sidebar {
  flex-direction: column;
  justify-content: center;
  gap: 5cqw;
  padding: 2cqw;
  text-align: center;
}

.for-sidebar strong { --headline: 4.2cqw; }
.for-sidebar .detail { font-size: 2.2cqw; }
.for-sidebar .shop { font-size: 1.8cqw; }
.for-sidebar .art { --size: 12cqw; }

/* A ticker that's too long for the screen crawls along, and reaches its end as the play does. */
.for-ticker {
  gap: 2cqw;
  width: max-content;
  min-width: 100%;
  padding: 0 13cqw 0 2.5cqw;
  translate: calc((100cqw - 100%) * var(--progress, 0));
}

.for-ticker .words { display: flex; align-items: baseline; gap: 2cqw; white-space: nowrap; }
.for-ticker strong { font-size: 2.9cqw; letter-spacing: 0; }
.for-ticker .shop { font-size: 1.8cqw; }
.for-ticker .art { --size: 4.2cqw; box-shadow: none; }
