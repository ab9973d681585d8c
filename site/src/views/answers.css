.answer {
  display: grid;
  gap: 0.5rem;
  align-content: start;
  padding: 0.7rem 1rem 0.8rem;
  border-radius: var(--radius);
  background: color-mix(in srgb, var(--side) 8%, var(--card));
}

header { display: flex; align-items: baseline; justify-content: space-between; gap: 0.5rem; }
h3 { font-size: 0.95rem; }
strong { color: var(--side); font-size: 1.9rem; font-variant-numeric: tabular-nums; line-height: 1.1; }

/* An exact fraction can run to hundreds of digits. */
.answer :global(p) { margin: 0; color: var(--muted-foreground); font-size: 0.85rem; overflow-wrap: anywhere; }
.answer :global(b) { color: var(--foreground); }

.meter { display: flex; gap: 2px; height: 0.6rem; }
.meter i { min-width: 3px; border-radius: 2px; }
.win { background: var(--side); }
.draw { background: repeating-linear-gradient(135deg, var(--side) 0 2px, transparent 2px 5px); }
.loss { background: color-mix(in srgb, var(--foreground) 15%, transparent); }
