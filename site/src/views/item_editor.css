.editor { width: min(58rem, 100vw - 1.5rem); max-width: none; }
form { max-width: none; }
h2 { margin: 0; }

.halves {
  display: grid;
  grid-template-columns: repeat(auto-fit, minmax(min(20rem, 100%), 1fr));
  gap: 1.2rem 2rem;
  align-items: start;
}

footer {
  display: flex;
  flex-wrap: wrap;
  align-items: center;
  padding-top: 1rem;
  border-top: 1px solid var(--border);
}

.outcome { flex: 1 1 18rem; margin: 0; }

/* With many hours, the fields scroll, and the Save row stays in sight with room below it. */
@media (min-width: 721px) and (min-height: 500px) {
  .editor { padding-bottom: 0; scroll-padding-bottom: 6rem; }

  footer {
    position: sticky;
    bottom: 0;
    z-index: 1;
    padding-bottom: 1.5rem;
    background: var(--popover);
  }
}
