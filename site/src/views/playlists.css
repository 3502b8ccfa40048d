section {
  display: grid;
  grid-template-columns: minmax(0, 1fr);
  gap: 0.3rem;
  margin-bottom: 0.9rem;
  outline: none;
}

section :global(ul) { gap: 3px; }
section :global(li) { gap: 0; padding: 0.25rem 0.25rem 0.25rem 0; }

section :global(ul:not(:has(li))) {
  min-height: 2.6rem;
  border: 1px dashed var(--border);
  border-radius: var(--radius);
}

h2 { margin: 0; font-size: 1rem; }

.item { display: flex; flex: 1; align-items: center; min-width: 0; }

.thumb {
  display: grid;
  flex: none;
  place-items: center;
  width: 2rem;
  height: 2rem;
  border-radius: 6px;
  color: white;
}

.about { display: grid; flex: 1; min-width: 0; margin-left: 0.6rem; line-height: 1.3; }
.about > span { overflow: hidden; text-overflow: ellipsis; white-space: nowrap; }
