/* These fractions are the longest on the page, so the percentage leads. */
.share span { color: var(--foreground); font-weight: 600; }
p.share b { color: inherit; font-weight: 400; }
