.verdict { display: grid; grid-template-columns: auto minmax(0, 1fr); align-items: center; gap: 1rem; }
.verdict:not(:has(.worth)) { grid-template-columns: minmax(0, 1fr); min-height: 4.6rem; }

.worth {
  display: grid;
  place-items: center;
  width: 4.1rem;
  height: 4.6rem;
  margin: 0;
  clip-path: polygon(50% 0, 100% 25%, 100% 75%, 50% 100%, 0 75%, 0 25%);
  background: var(--house-rule);
  color: var(--card);
  font-size: 1.5rem;
  font-weight: 700;
}

h2 { font-size: clamp(1.15rem, 2.4vw, 1.6rem); line-height: 1.2; }
