section { display: grid; gap: 0.35rem; align-content: start; outline: none; }
section.card { padding: 0.8rem 1rem 1rem; border-top: 4px solid var(--side); }

header { display: flex; align-items: center; justify-content: space-between; }
h2 { color: var(--side); font-size: 1.2rem; }

.notation {
  margin-bottom: 0.3rem;
  background: color-mix(in srgb, var(--side) 8%, var(--card));
  font-family: var(--font-notation);
  font-size: 1.15rem;
  font-weight: 600;
}

.problem { margin: 0 0 0.3rem; color: var(--destructive); font-size: 0.85rem; }
