figure { margin: 0; }

figcaption, .readout {
  display: flex;
  flex-wrap: wrap;
  align-items: center;
  justify-content: space-between;
  gap: 0.5rem 1.1rem;
  margin: 0;
  color: var(--foreground);
  font-size: 0.9rem;
  font-variant-numeric: tabular-nums;
}

/* A fixed shape keeps the chart from jumping under a finger as the figures change. */
@media (max-width: 42rem) {
  .readout { display: grid; grid-template-columns: auto auto; gap: 0 0.5rem; width: 100%; font-size: 0.8rem; }
  .readout .muted { grid-column: 1 / -1; }
}

footer { display: flex; align-items: center; justify-content: space-between; gap: 1rem; min-height: 1.5rem; }
footer, footer label { color: var(--muted-foreground); font-size: 0.8rem; }
footer label { flex: none; }
.hint { margin: 0; }

.plot {
  position: relative;
  display: flex;
  height: clamp(11rem, 26vh, 18rem);
  margin: 2rem 0.25rem 1.9rem 2.5rem;
  border-bottom: 1px solid var(--muted-foreground);
  color: var(--muted-foreground);
  font-size: 0.75rem;
}

.grid { position: absolute; inset: 0; display: grid; }
.grid div { position: relative; border-top: 1px solid var(--border); }
.grid span { position: absolute; right: calc(100% + 0.5rem); translate: 0 -50%; }

.column { position: relative; flex: 1; min-width: 0; cursor: pointer; }
.column.succeeds { background: color-mix(in srgb, var(--primary-text) 9%, transparent); }
.column:hover { background: color-mix(in srgb, var(--foreground) 9%, transparent); }
.tick { position: absolute; top: calc(100% + 0.35rem); left: 50%; translate: -50%; }
.unit { position: absolute; top: calc(100% + 0.35rem); right: calc(100% + 0.8rem); font-weight: 600; }

.flag { position: absolute; inset: -0.3rem auto 0 50%; border-left: 1px dashed var(--primary-text); }

.flag b {
  position: absolute;
  bottom: 100%;
  padding: 0 0.4rem;
  border-radius: 4px;
  background: var(--primary);
  color: var(--primary-foreground);
  white-space: nowrap;
  translate: -50%;
}

.bar {
  position: absolute;
  bottom: 0;
  width: 37%;
  min-width: 1px;
  max-width: 3rem;
  border-radius: 3px 3px 0 0;
  background: var(--side);
}

.bar.old_rule { right: 51%; }
.bar.house_rule { left: 51%; }

/* There's no room for pairs of bars, so the two rules overlap and show through each other. */
.dense .bar { left: 0; width: 100%; border-radius: 0; opacity: 0.62; }

/* One sliver can't be seen behind another, so each rule also gets a stripe of its own. */
.stripe { position: absolute; left: 0; width: 100%; min-width: 1px; height: 3px; background: var(--side); }
.stripe.old_rule { top: calc(100% + 3px); }
.stripe.house_rule { top: calc(100% + 7px); }
.dense :is(.tick, .unit) { top: calc(100% + 12px); }

@media (prefers-reduced-motion: no-preference) {
  .plot:not(.dense) .bar { transition: height 0.25s ease-out; }
}
