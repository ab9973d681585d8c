dl { display: grid; grid-template-columns: auto 1fr; gap: 0.5rem 0.9rem; align-items: baseline; margin: 0; }
dt { color: var(--primary-text); font-family: var(--font-notation); font-weight: 600; }
dd { margin: 0; }
p { margin: 0.8rem 0 0; }
