.advertisers { display: grid; grid-template-columns: minmax(0, 1fr); gap: 0.7rem; outline: none; }
p { margin: 0; }
form { gap: 0.3rem; }
section { display: grid; gap: 0.3rem; padding-top: 0.7rem; border-top: 1px solid var(--border); }
.line { display: flex; align-items: center; gap: 0.4rem; }
.line > :global(button) { flex: none; width: auto; min-width: 2.2rem; }
.line input { flex: 1; min-width: 0; }
.name { font-weight: 600; }
.name:not(:hover, :focus) { border-color: transparent; background: none; box-shadow: none; }
.setting > span { flex: 1; min-width: 0; padding-inline-start: 0.6rem; overflow-wrap: anywhere; }
.setting > div { flex: none; }
