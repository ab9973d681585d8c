.pair { gap: 2rem; grid-template-columns: repeat(auto-fit, minmax(min(22rem, 100%), 1fr)); }
article { display: grid; gap: 0.6rem; align-content: start; }
h3, h4 { margin: 0; font-size: 0.95rem; }
p { margin: 0; color: var(--muted-foreground); font-size: 0.85rem; overflow-wrap: anywhere; }
b { color: var(--foreground); }

ol { margin: 0; padding: 0; counter-reset: step; }

li {
  display: grid;
  grid-template-columns: minmax(0, 1fr) 8.5rem;
  gap: 1rem;
  margin: 0;
  padding: 0.7rem 0;
  border-bottom: 1px solid var(--border);
  counter-increment: step;
}

h4::before { content: counter(step) ". "; color: var(--side); }

figure { margin: 0; }
figcaption { display: flex; justify-content: space-between; margin: 0; color: var(--muted-foreground); font-size: 0.7rem; }

.bars { display: flex; align-items: end; gap: 2px; height: 3rem; border-bottom: 1px solid var(--border); }
.bars.dense { gap: 0; }
.bars i { position: relative; flex: 1; }

/* A bar with any height at all is drawn at least 2px high and 1px wide. */
.bars i::before {
  content: "";
  position: absolute;
  inset: auto 0 0;
  height: max(100%, min(1000%, 2px));
  min-width: 1px;
  background: var(--side);
}
