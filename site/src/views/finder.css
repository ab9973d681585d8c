.settings { align-items: start; }
.settings > .wanted { flex: 1 1 18rem; row-gap: 0.2rem; }
.wanted .input { flex: none; width: 6rem; padding-right: 0.6rem; }
.wanted [type="range"] { flex: 1; width: 4rem; }

/* Its room is kept for it, since the click that leaves the field would miss a button that moved. */
.refusal {
  width: 100%;
  min-height: 2lh;
  margin: 0 0 -0.4rem;
  color: var(--destructive);
  font-size: 0.8rem;
  line-height: 1.2;
  white-space: normal;
}

.settings > .segmented { gap: 0; max-width: 100%; }

@media (max-width: 24rem) {
  .segmented button { padding-inline: 0.4rem; }
}

ol { display: grid; grid-template-columns: repeat(3, 1fr); gap: 0.4rem; margin: 0; padding: 0; list-style: none; }
li { display: grid; margin: 0; padding: 0.3rem; border-radius: var(--radius); color: var(--muted-foreground); text-align: center; }
li[aria-current="true"] { background: var(--card); box-shadow: inset 0 0 0 2px var(--side); color: var(--foreground); }
