.reports { padding: 0.5rem 1.25rem 2rem; outline: none; }
p { margin: 0 0 0.8rem; }
.swatch { margin-right: 0.5rem; vertical-align: -0.05rem; }
