fieldset { display: grid; gap: 0.6rem; min-width: 0; }
fieldset + fieldset { margin-top: 0.5rem; }
legend { font-size: 1.05rem; font-weight: 600; }

.side-by-side {
  display: grid;
  grid-auto-flow: column;
  grid-auto-columns: minmax(0, 1fr);
  gap: 0.7rem;
  align-items: start;
}

.pictures { display: grid; grid-template-columns: repeat(7, 1fr); gap: 2px; }
.pictures button { width: 100%; }
.pictures [aria-pressed="true"] { color: var(--primary-foreground); background: var(--primary); }
.hours { display: flex; align-items: center; gap: 0.6rem; }
.hours input { width: 6rem; }
.repeat { display: flex; align-items: center; justify-content: space-between; }
.repeat input { width: 8.4rem; }
