.reports { padding: 0.5rem 1.25rem 2rem; outline: none; }
p { margin: 0 0 0.8rem; }
.swatch { margin-right: 0.5rem; vertical-align: -0.05rem; }

/* Names and titles give way to the figures, even in the middle of a word. */
.reports :global(.wrap) { min-width: 6rem; overflow-wrap: anywhere; }

/* However tall its words make a row, its figures are on the first line. */
@media (min-width: 721px) {
  .reports :global(tbody tr:has(.wrap) > *) { padding-block: 0.6rem; vertical-align: baseline; }
}

/* The play report's seven columns have to close up to fit beside the playlists. */
@media (min-width: 721px) and (max-width: 1250px) {
  .reports :global(tr:has(> :nth-child(7)) > :not(:first-child)) { padding-inline-start: 0.25rem; }
  .reports :global(tr:has(> :nth-child(7)) > :not(:last-child)) { padding-inline-end: 0.25rem; }
}
