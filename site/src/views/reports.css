.reports { padding: 0.5rem 1.25rem 2rem; outline: none; }
p { margin: 0 0 0.8rem; }
.swatch { margin-right: 0.5rem; vertical-align: -0.05rem; }

/* Names and titles give way to the figures, even in the middle of a word. */
.reports :global(.wrap) { min-width: 6rem; overflow-wrap: anywhere; }

/* However tall its words make a row, its figures are on the first line. */
@media (min-width: 721px) {
  .reports :global(tbody tr:has(.wrap) > *) { padding-block: 0.6rem; vertical-align: baseline; }
}
